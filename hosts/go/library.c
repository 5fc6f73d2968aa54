// The generated half of the binding. cgo only compiles the C files in this folder.
#include "lib/waves_rt.c"
#include "lib/waves_try.c"
