# pinyin

A pinyin composition engine for an input daemon written in C. SPEC.md says what it's for.
