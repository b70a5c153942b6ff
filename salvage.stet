// Keeps the usable parts of an invalid JSON document.

pub module
