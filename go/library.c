#include "lib/shards_rt.c"
#include "lib/shards_try.c"
