// The C side of strverscmp.stet.
// cc: -D_GNU_SOURCE
#include <string.h>
#include "stet.h"

// Both texts end with a zero byte, and the port requires that they hold no other.
static int64_t strverscmp_strverscmp(Text left, Text right) {
  return strverscmp(left.data, right.data);
}
