// Predicts which of a drive's queued commands will miss their deadlines.
