import tasks

// Something that went wrong, in words for the designer.
pub data Trouble { message: Text }

// A wait was cut short, as when a signal has asked this program to stop.
pub data Interrupted {}

// Whether the function that asks has found its task canceled, as main does only for a signal.
pub spec fn has_been_signaled() -> Bool { tasks.Tasks.canceled returned true }
