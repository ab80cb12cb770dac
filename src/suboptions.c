// The C side of suboptions.stet.
#include <stdlib.h>
#include <string.h>
#include "stet.h"

static SuboptionList suboptions_split(Text line, TextList keys) {
  // Stet's memory is zeroed, so the extra item ends the list of tokens.
  char **tokens = stet_allocate((keys.size + 1) * sizeof *tokens);
  for (size_t i = 0; i < keys.size; i++) tokens[i] = (char *)keys.data[i].data;

  // getsubopt writes over each comma, so it gets a copy.
  char *rest = stet_allocate(line.size + 1);
  memcpy(rest, line.data, line.size);

  SuboptionList options = {0};
  while (*rest != '\0') {
    char *value = NULL;
    int key = getsubopt(&rest, tokens, &value);

    Suboption option = {0};
    if (key >= 0) option.key = (IntOrNone){.is_some = true, .value = key};
    if (value) option.value = (TextOrNone){.is_some = true, .value = stet_string(value)};
    stet_push(&options, option);
  }
  return options;
}
