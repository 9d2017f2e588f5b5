p { margin: 0; }

/* A long link wraps, so that all of it shows. */
textarea { flex: 1 1 16rem; width: auto; min-width: 0; min-height: 0; resize: none; word-break: break-all; }
