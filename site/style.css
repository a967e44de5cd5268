@import "stet/look";

@palette { color: #0b7a55; gray: warm }

:root {
  --font-size: 14px;
  --bar-height: 52px;
  --ink: light-dark(#2b2f36, #d5d8de);
  --floor: light-dark(#f7f5f0, #17191d);
  --booth: light-dark(#fffefb, #30343b);
  --obstacle: #646b76;
  --zone: light-dark(#3d4a63, #aab7d1);
  --trouble: #d92d20;
}

/* Each exit has one color everywhere. None is red, which is kept for trouble. */
[data-exit="a"] { --exit: #0e8a5f; }
[data-exit="b"] { --exit: #2673d0; }
[data-exit="c"] { --exit: #b07a00; }
[data-exit="d"] { --exit: #8657d1; }
[data-exit="e"] { --exit: #078599; }
[data-exit="f"] { --exit: #b14fa8; }
[data-exit="g"] { --exit: #648712; }
[data-exit="h"] { --exit: #4d55c9; }
[data-exit="i"] { --exit: #94653f; }
[data-exit="j"] { --exit: #527a8c; }
[data-exit="k"] { --exit: #2f8a2a; }
[data-exit="l"] { --exit: #86688f; }

label.inline { display: flex; align-items: center; justify-content: space-between; gap: 12px; font-weight: 400; }
label.inline input[type="number"] { flex: none; width: 6.5rem; }

/* A screen that's read from top to bottom. */
.sheet { max-width: 62rem; margin: 0 auto; padding: 24px 16px; }
.sheet > header { display: flex; flex-wrap: wrap; align-items: start; justify-content: space-between; gap: 12px; margin-bottom: 16px; }
.sheet h2 { font-size: 22px; }
.sheet :is(th, td) { padding-inline: 10px; }
