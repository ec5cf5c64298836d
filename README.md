# Protected template edit requests

An HTTP service that expands encyclopedia pages before and after a proposed template edit, groups
the differences, and scales review to their reach.
