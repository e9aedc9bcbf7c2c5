// Helpers for passing strings to and from the library, whose texts have no zero byte at the end.
#pragma once

#include <string.h>

#include "linkednotes.h"

// The two arguments that printf takes for "%.*s".
#define SHOW(text) (int)(text).size, (text).data

static inline linkednotes_Bytes bytes(const char *string) {
  return (linkednotes_Bytes){(const uint8_t *)string, strlen(string)};
}

static inline linkednotes_Bytes bytes_of(linkednotes_Text text) {
  return (linkednotes_Bytes){(const uint8_t *)text.data, text.size};
}
