// Something that went wrong, in words for the designer.
pub data Trouble { message: Text }
