// Sends a clap across an ancient theater's side profile, with and without a stage wall. This file
// has what a C program calls.
