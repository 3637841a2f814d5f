/* A long reason would be cut off on a phone. */
.status { width: max-content; max-width: 85vw; white-space: normal }
