// Tells a tracking collar which grazing zones a reindeer is in, when it has really crossed a
// boundary, and how soon it might reach the next.
