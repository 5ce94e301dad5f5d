// A stand-in for the input daemon. It takes its keys from the command line, and prints each
// instruction where a real daemon would draw a window or talk to the application.
#include "pinyin.h"

#include <fcntl.h>
#include <stdio.h>
#include <stdlib.h>
#include <string.h>
#include <sys/stat.h>
#include <unistd.h>

// The library's text has no zero byte after it, so print it with "%.*s".
#define TEXT(text) (int)(text).size, (text).data

static const struct {
  const char *name;
  uint8_t kind;
} named_keys[] = {
    {":enter", pinyin_Key_enter},         {":escape", pinyin_Key_escape},
    {":backspace", pinyin_Key_backspace}, {":delete", pinyin_Key_delete},
    {":left", pinyin_Key_left},           {":right", pinyin_Key_right},
    {":home", pinyin_Key_home},           {":end", pinyin_Key_end},
    {":up", pinyin_Key_up},               {":down", pinyin_Key_down},
    {":page_up", pinyin_Key_page_up},     {":page_down", pinyin_Key_page_down},
    {":shift", pinyin_Key_shift},
};

static pinyin_Mode indicator = pinyin_Mode_chinese;

static void exit_for_file(const char *path) {
  perror(path);
  exit(1);
}

static void exit_for_line(const char *path, pinyin_BadLine line) {
  static const char *const messages[] = {
      [pinyin_Fault_not_utf8] = "the line isn't UTF-8",
      [pinyin_Fault_wrong_columns] = "expected a phrase, its pinyin and a weight, between tabs",
      [pinyin_Fault_bad_pinyin] = "expected syllables of up to six letters, without tones",
      [pinyin_Fault_bad_weight] = "expected a whole number from 0 as the weight",
      [pinyin_Fault_zero_byte] = "the line has a zero byte",
  };
  fprintf(stderr, "%s:%lld: %s\n", path, (long long)line.number, messages[line.fault]);
  exit(1);
}

static pinyin_Bytes read_file(const char *path) {
  char *data;
  size_t size;
  FILE *file = fopen(path, "rb");
  if (!file) exit_for_file(path);
  FILE *contents = open_memstream(&data, &size);
  if (!contents) exit_for_file(path);

  while (!feof(file)) {
    char block[4096];
    size_t count = fread(block, 1, sizeof block, file);
    if (ferror(file) || fwrite(block, 1, count, contents) != count) exit_for_file(path);
  }
  fclose(file);
  if (fclose(contents) != 0) exit_for_file(path);
  return (pinyin_Bytes){(uint8_t *)data, size};
}

static pinyin_Engine start_engine(const char *path) {
  pinyin_Bytes file = read_file(path);
  pinyin_EngineOrBadSetup made = pinyin_Engine_new(file, 5);
  free((void *)file.data);
  if (made.kind != pinyin_EngineOrBadSetup_ok) exit_for_line(path, made.failed.dictionary);
  return made.ok;
}

// Returns where the learned file really is, and makes an empty one if it's missing. Saving replaces
// whatever is at that path, so it mustn't be a link or a device.
static char *find_learned(const char *path) {
  struct stat status;
  int file = open(path, O_RDONLY | O_CREAT | O_NONBLOCK, 0600);
  if (file < 0 || fstat(file, &status) != 0) exit_for_file(path);
  close(file);
  if (!S_ISREG(status.st_mode)) {
    fprintf(stderr, "%s: not a regular file\n", path);
    exit(1);
  }

  char *real_path = realpath(path, NULL);
  if (!real_path) exit_for_file(path);
  return real_path;
}

static void load_learned(pinyin_Engine *engine, const char *path) {
  pinyin_Bytes file = read_file(path);
  pinyin_NothingOrBadLine loaded = pinyin_Engine_load_learned(engine, file);
  free((void *)file.data);
  if (loaded.kind != pinyin_NothingOrBadLine_ok) exit_for_line(path, loaded.failed);
}

// The file holds words that the user wrote, and mkstemp makes it private to them. Renaming it into
// place means that a crash can't leave half of one.
static void save_learned(const pinyin_Engine *engine, const char *path) {
  char draft[strlen(path) + sizeof ".XXXXXX"];
  sprintf(draft, "%s.XXXXXX", path);

  pinyin_Text learned = pinyin_Engine_save_learned(engine);
  int file = mkstemp(draft);
  if (file < 0 || write(file, learned.data, learned.size) != (ssize_t)learned.size ||
      fsync(file) != 0 || close(file) != 0 || rename(draft, path) != 0) {
    exit_for_file(path);
  }
  pinyin_drop_Text(&learned);
}

static void draw(const pinyin_View *view) {
  int cursor = view->cursor, after = view->line.size - cursor;
  printf("show %.*s|%.*s ", cursor, view->line.data, after, view->line.data + cursor);
  for (int number = 1; number <= (int)view->candidates.size; number++) {
    printf(number == view->highlighted ? " [%d.%.*s]" : " %d.%.*s", number,
           TEXT(view->candidates.data[number - 1]));
  }
  if (view->has_previous_page) printf(" <");
  if (view->has_next_page) printf(" >");
}

static void follow(const char *event, pinyin_Instructions todo) {
  printf("%-11s", event);
  if (todo.commit.size > 0) printf("commit %.*s, ", TEXT(todo.commit));
  if (todo.show.is_some) {
    draw(&todo.show.value);
  } else {
    printf("hide");
  }
  if (todo.pass_through) printf(", pass through");
  if (todo.mode != indicator) {
    indicator = todo.mode;
    printf(", now in %s", indicator == pinyin_Mode_english ? "English" : "Chinese");
  }
  putchar('\n');
  pinyin_drop_Instructions(&todo);
}

// A real daemon gives each key's scan code, and follows the instructions for its release too.
// Only Shift's is printed here, since no other key acts as it comes up.
static void tap(pinyin_Engine *engine, const char *name, pinyin_Key key) {
  pinyin_KeyEvent event = {.code = 0, .key = key, .stroke = pinyin_Stroke_press};
  follow(name, pinyin_Engine_key(engine, &event));

  event.stroke = pinyin_Stroke_release;
  pinyin_Instructions todo = pinyin_Engine_key(engine, &event);
  if (key.kind == pinyin_Key_shift) {
    follow("(release)", todo);
  } else {
    pinyin_drop_Instructions(&todo);
  }
}

static void forget(pinyin_Engine *engine, const char *phrase) {
  pinyin_Bytes text = {(const uint8_t *)phrase, strlen(phrase)};
  pinyin_Forgetting answer = pinyin_Engine_forget(engine, text);
  follow(answer.was_learned ? ":forget    yes, " : ":forget    no, ", answer.instructions);
}

static void perform(pinyin_Engine *engine, const char *word) {
  bool is_password = strcmp(word, ":password") == 0;
  if (is_password || strcmp(word, ":text") == 0) {
    pinyin_Field field = is_password ? pinyin_Field_password : pinyin_Field_text;
    follow(word, pinyin_Engine_focus(engine, field));
    return;
  }

  bool is_english = strcmp(word, ":english") == 0;
  if (is_english || strcmp(word, ":chinese") == 0) {
    pinyin_Mode mode = is_english ? pinyin_Mode_english : pinyin_Mode_chinese;
    follow(word, pinyin_Engine_set_mode(engine, mode));
    return;
  }

  static const char forget_prefix[] = ":forget=";
  if (strncmp(word, forget_prefix, strlen(forget_prefix)) == 0) {
    forget(engine, word + strlen(forget_prefix));
    return;
  }

  for (size_t i = 0; i < sizeof named_keys / sizeof *named_keys; i++) {
    if (strcmp(word, named_keys[i].name) == 0) {
      tap(engine, word, (pinyin_Key){.kind = named_keys[i].kind});
      return;
    }
  }

  for (const char *c = word; *c; c++) {
    pinyin_Key key = {.kind = pinyin_Key_character, .character = (uint8_t)*c};
    tap(engine, (char[]){*c, 0}, key);
  }
}

int main(int count, char **arguments) {
  if (count < 3) {
    fputs("usage: demo DICTIONARY LEARNED "
          "[ASCII | :KEY | :password | :text | :english | :chinese | :forget=PHRASE]...\n",
          stderr);
    return 2;
  }

  pinyin_Engine engine = start_engine(arguments[1]);
  char *learned_path = find_learned(arguments[2]);
  load_learned(&engine, learned_path);
  perform(&engine, ":text");
  for (int i = 3; i < count; i++) perform(&engine, arguments[i]);
  save_learned(&engine, learned_path);
  free(learned_path);
  pinyin_drop_Engine(&engine);
}
