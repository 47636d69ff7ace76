// The state of the interface, and what the user can do to it.
import ./pictures

pub data App { pictures: List<pictures.Shared>, cursor: Size = 0 }
