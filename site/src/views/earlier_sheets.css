/* A long title wraps on a phone. */
span { white-space: normal; }
