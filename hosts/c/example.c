#include <stdio.h>
#include <string.h>

#include "linkednotes.h"

static linkednotes_Bytes bytes(const char *string) {
  return (linkednotes_Bytes){(const uint8_t *)string, strlen(string)};
}

int main(void) {
  // Put each note in the index. This only fails for a bad path.
  const char *log = "See [[Old#Goals|the goals]].";
  linkednotes_Index index;
  linkednotes_Index_new(&index);
  linkednotes_Index_put(&index, bytes("Old.md"), bytes("# Goals"));
  linkednotes_Index_put(&index, bytes("Log.md"), bytes(log));

  // Ask for a plan, which lists the notes to edit and the files to move.
  linkednotes_PlanOrProblem plan = linkednotes_Index_plan_rename(&index, bytes("Old.md"), bytes("New.md"));
  if (plan.kind != linkednotes_PlanOrProblem_ok) return 1;

  // Here it edits just Log.md. A notes program would save this text, and then make the move.
  linkednotes_U8ListOrProblem text = linkednotes_apply_edits(bytes(log), &plan.ok.notes.data[0]);
  if (text.kind != linkednotes_U8ListOrProblem_ok) return 1;
  printf("%.*s\n", (int)text.ok.size, text.ok.data);

  const linkednotes_Move *move = &plan.ok.moves.data[0];
  printf("Move %.*s to %.*s\n", (int)move->from.size, move->from.data, (int)move->to.size, move->to.data);

  linkednotes_drop_U8List(&text.ok);
  linkednotes_drop_Plan(&plan.ok);
  linkednotes_drop_Index(&index);
}
