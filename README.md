# idle

A run-to-completion scheduler that sometimes leaves the processor idle on purpose, because starting
a long job now would make a coming urgent one late.
