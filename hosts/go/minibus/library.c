#include "lib/minibus_rt.c"
#include "lib/minibus_try.c"
