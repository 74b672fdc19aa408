stet 55

limits
  // The caller names the history file.
  may read anything
