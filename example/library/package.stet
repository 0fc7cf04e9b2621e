stet 55

// This file keeps stet from taking the folder for a part of the library. test/library.sh copies
// src/ into a new project, which has a package.stet of its own.
