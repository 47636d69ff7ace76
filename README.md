# Wedding Album Spreads

A full-screen terminal program that lays out photographs on facing pages.
