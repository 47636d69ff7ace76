// Something that went wrong, in the words that the user is told.
pub data Failure { message: LogLine }
