// Runs the built library at a real dictionary's size, and under random and stuck keys. It checks
// the answers and prints the times, which depend too much on the machine to be checked.
#include "pinyin.h"

#include <stdio.h>
#include <stdlib.h>
#include <string.h>
#include <time.h>

#define CHECK(fact) \
  ((fact) ? (void)0 : (fprintf(stderr, "load.c:%d: failed: %s\n", __LINE__, #fact), exit(1)))
#define COUNT(array) (sizeof(array) / sizeof *(array))

enum { phrase_count = 500000, character_count = 20000, page_size = 9 };

static const char *const initials[] = {"b", "p", "m",  "f",  "d",  "t", "n", "l", "g", "k", "h", "j",
                                       "q", "x", "zh", "ch", "sh", "r", "z", "c", "s", "y", "w", ""};
static const char *const finals[] = {"a",  "e",   "i",   "u",   "ai", "ei",  "ao", "ou",  "an",
                                     "en", "ang", "eng", "ong", "in", "ing", "uo", "ian", "uang"};

static pinyin_Engine engine;
static double total_time, worst_time;
static int key_count;

static unsigned below(unsigned limit) {
  static uint64_t state = 1;
  state = state * 6364136223846793005u + 1442695040888963407u;
  return (state >> 33) % limit;
}

static double now_ms(void) {
  struct timespec now;
  clock_gettime(CLOCK_MONOTONIC, &now);
  return now.tv_sec * 1e3 + now.tv_nsec / 1e6;
}

static const char *random_syllable(void) {
  static char syllable[8];
  strcpy(syllable, initials[below(COUNT(initials))]);
  return strcat(syllable, finals[below(COUNT(finals))]);
}

static void start_engine(void) {
  char *data;
  size_t size;
  FILE *file = open_memstream(&data, &size);
  for (int i = 0; i < phrase_count; i++) {
    int length = i < character_count ? 1 : 2 + below(3);
    for (int k = 0; k < length; k++) {
      unsigned point = 0x4e00 + below(character_count);
      fprintf(file, "%c%c%c", 0xe0 | point >> 12, 0x80 | (point >> 6 & 63), 0x80 | (point & 63));
    }
    for (int k = 0; k < length; k++) fprintf(file, "%c%s", k ? ' ' : '\t', random_syllable());
    fprintf(file, "\t%u\n", 1000000 / (1 + below(100000)));
  }
  fclose(file);

  double start = now_ms();
  pinyin_EngineOrBadSetup made = pinyin_Engine_new((pinyin_Bytes){(uint8_t *)data, size}, page_size);
  printf("%d phrases: loaded in %.0f ms\n", phrase_count, now_ms() - start);
  free(data);
  CHECK(made.kind == pinyin_EngineOrBadSetup_ok);
  engine = made.ok;

  pinyin_Instructions todo = pinyin_Engine_focus(&engine, pinyin_Field_text);
  pinyin_drop_Instructions(&todo);
}

static pinyin_Instructions press(uint8_t kind, uint32_t character) {
  pinyin_KeyEvent event = {.key = {.kind = kind, .character = character}};
  double start = now_ms();
  pinyin_Instructions todo = pinyin_Engine_key(&engine, &event);
  double time = now_ms() - start;
  total_time += time;
  key_count++;
  if (time > worst_time) worst_time = time;

  if (todo.show.is_some) {
    const pinyin_View *view = &todo.show.value;
    CHECK(view->selected_size <= view->cursor && view->cursor <= (int64_t)view->line.size);
    CHECK(view->highlighted <= (int64_t)view->candidates.size);
    CHECK(view->candidates.size <= page_size);
  }
  return todo;
}

static void type(const char *characters) {
  for (const char *c = characters; *c; c++) {
    pinyin_Instructions todo = press(pinyin_Key_character, *c);
    CHECK(!todo.pass_through && todo.show.is_some && todo.commit.size == 0);
    pinyin_drop_Instructions(&todo);
  }
}

static void report(const char *title) {
  printf("%s: %d keys, mean %.2f ms, worst %.2f ms\n", title, key_count, total_time / key_count,
         worst_time);
  total_time = worst_time = key_count = 0;
}

static void test_sentences(void) {
  for (int sentence = 0; sentence < 200; sentence++) {
    for (int k = 0; k < 8; k++) type(random_syllable());
    pinyin_Instructions todo = press(pinyin_Key_character, ' ');
    CHECK(!todo.pass_through && !todo.show.is_some && todo.commit.size > 0);
    for (size_t i = 0; i < todo.commit.size; i++) CHECK((uint8_t)todo.commit.data[i] >= 0x80);
    pinyin_drop_Instructions(&todo);
  }
  report("sentences");
}

// Initials are the hardest input, since each stands for dozens of syllables.
static void test_stuck_key(void) {
  enum { repeats = 300 };
  for (int i = 0; i < repeats; i++) type("z");
  pinyin_Instructions todo = press(pinyin_Key_enter, 0);
  CHECK(todo.commit.size == repeats);
  pinyin_drop_Instructions(&todo);
  report("a stuck z");
}

// Checks that `after` took the candidate that `before` displayed at a number.
static void check_choice(const pinyin_View *before, size_t number, const pinyin_Instructions *after) {
  pinyin_Text chosen = before->candidates.data[number - 1];
  pinyin_Text got = after->show.is_some ? after->show.value.line : after->commit;
  size_t size = after->show.is_some ? (size_t)after->show.value.selected_size : got.size;
  CHECK(!after->pass_through && size == before->selected_size + chosen.size);
  CHECK(memcmp(got.data, before->line.data, before->selected_size) == 0);
  CHECK(memcmp(got.data + before->selected_size, chosen.data, chosen.size) == 0);
}

static void test_random_keys(void) {
  int choices = 0;
  pinyin_Instructions before = press(pinyin_Key_escape, 0);
  for (int i = 0; i < 5000; i++) {
    unsigned pick = below(20), number = 1 + below(page_size);
    pinyin_Instructions after = pick < 6    ? press(pinyin_Key_character, '0' + number)
                                : pick < 15 ? press(pinyin_Key_character, 'a' + below(26))
                                : pick < 16 ? press(pinyin_Key_character, '\'')
                                            : press(below(pinyin_Key_page_down + 1), UINT32_MAX);
    if (pick < 6 && before.show.is_some && number <= before.show.value.candidates.size) {
      check_choice(&before.show.value, number, &after);
      choices++;
    }
    pinyin_drop_Instructions(&before);
    before = after;
  }
  pinyin_drop_Instructions(&before);
  CHECK(choices > 500);
  report("random keys");
}

static void test_saving(void) {
  pinyin_Text saved = pinyin_Engine_save_learned(&engine);
  pinyin_Bytes file = {(const uint8_t *)saved.data, saved.size};
  CHECK(pinyin_Engine_load_learned(&engine, file).kind == pinyin_NothingOrBadLine_ok);

  pinyin_Text again = pinyin_Engine_save_learned(&engine);
  CHECK(saved.size > 10000 && again.size == saved.size);
  CHECK(memcmp(again.data, saved.data, saved.size) == 0);
  pinyin_drop_Text(&saved);
  pinyin_drop_Text(&again);
}

static void test_forgetting(void) {
  char *data;
  size_t size;
  FILE *file = open_memstream(&data, &size);
  for (int i = 0; i < phrase_count; i++) fprintf(file, "字%d\t%s\t1\n", i, random_syllable());
  fclose(file);
  pinyin_Bytes learned = {(uint8_t *)data, size};
  CHECK(pinyin_Engine_load_learned(&engine, learned).kind == pinyin_NothingOrBadLine_ok);
  free(data);

  pinyin_Bytes text = {(const uint8_t *)"字7", strlen("字7")};
  double start = now_ms();
  pinyin_Forgetting first = pinyin_Engine_forget(&engine, text);
  printf("one of %d learned phrases: forgotten in %.0f ms\n", phrase_count, now_ms() - start);
  pinyin_Forgetting again = pinyin_Engine_forget(&engine, text);
  CHECK(first.was_learned && !again.was_learned);
  pinyin_drop_Forgetting(&first);
  pinyin_drop_Forgetting(&again);
}

int main(void) {
  start_engine();
  test_sentences();
  test_stuck_key();
  test_random_keys();
  test_saving();
  test_forgetting();
  pinyin_drop_Engine(&engine);
}
