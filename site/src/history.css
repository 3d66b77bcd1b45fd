/* A seed may be long, and all one word. */
a { white-space: normal; overflow-wrap: anywhere; }
