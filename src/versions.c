// The C side of versions.stet.
#ifndef _GNU_SOURCE  // strverscmp needs this, and the build may have defined it already.
#define _GNU_SOURCE
#endif
#include <string.h>
#include "stet.h"

static bool versions_is_before(Text a, Text b) { return strverscmp(a.data, b.data) < 0; }
