// Something that went wrong, in words for the designer.
pub data Trouble { message: Text }

// A signal has asked this program to stop.
pub data Interrupted {}
