#include "lib/idle_rt.c"
#include "lib/idle_try.c"
