// The C side of versions.stet.
#define _GNU_SOURCE
#include <string.h>
#include "stet.h"

static bool versions_is_before(Text a, Text b) { return strverscmp(a.data, b.data) < 0; }
