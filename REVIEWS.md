# Reviews

## 2027-01-09, at 307a0b6

I found two bugs. The first makes a report contradict itself without a warning. Everything below
was seen in the built page, in Chromium. A slash separates paragraphs, and `<NBSP>` is a no-break
space (U+00A0), which looks like any other and often comes with text pasted from a document.

### Tried

- 150 drawn outlines with six cases each, ticked and unticked, read back from the page and compared
  with a separate model. In all 900, each reviewed structure was covered once with its own finding,
  and the opening paragraph was as README.md says.
- Pasted and oddly punctuated wording, and most of README.md's limits.
- Dragging parts, Undo and Redo (205 changes), the keys in menus and dialogs, Copy, a reload, two
  tabs, full storage, damaged storage and a phone's width.
- Files that were cut short, empty, opened twice, or had an id twice, and one with markup and emoji.
  A file and saved templates without the new tick both opened as before.
- 501 parts with 20 cases, where a keystroke takes about 0.2 s.

### Bugs

**1. A second sentence goes unnoticed after a no-break space, and denies the case's finding.**

- *Input:* In the chest sample's "Pneumonia", paste this into the lung's "When otherwise normal":
  `The {name} {is|are} otherwise clear.<NBSP> No consolidation.`
- *Right answer:* It isn't used, and the editor says why, as happens with an ordinary space.
  README.md says that each of its sentences needs a word such as "otherwise", and SPEC.md wants text
  that never contradicts itself.
- *What it did:* The editor accepts it. The report and Copy give "There is consolidation in the left
  lower zone. The lungs are otherwise clear. No consolidation."

The rule for one side fails in the same way:

- *Input:* In the chest sample's "Normal", the left pleural space is "a pneumothorax". Its "When
  normal" is `No {side} effusion.<NBSP> No pneumothorax.`
- *Right answer:* "[No wording: right pleural space normal]" and a gap, as with an ordinary space.
  README.md says that each sentence of normal wording has to say which side.
- *What it did:* "No right effusion. No pneumothorax. The left pleural space contains a
  pneumothorax." The Gaps tab counts 0.

These get past the rule for one side too:

- `No {side} effusion.<NBSP>No pneumothorax.`
- `No {side} effusion (or thickening.) No pneumothorax.`
- `No {side} effusion.No pneumothorax.`
- `No {side} effusion` and `No pneumothorax` on two lines, with no full stops. The report also runs
  them together, as "No right effusion No pneumothorax." An "otherwise" field does the same.

**2. The report gets capitals and full stops wrong in wording that the editor accepts.** This is
minor, but it's copied with the report. The first three are the pleural space's "When normal", in
the case just above. The last is the CT sample's liver's "When abnormal", with "steatosis".

| Input | Right answer | What it did |
|-|-|-|
| `No {side} effusion. {name} {is\|are} clear.` | "… Right pleural space is clear." | "… right pleural space is clear." |
| `No {side} effusion. (The {name} {is\|are} clear.)` | "… is clear.)" | "… is clear.)." |
| `No {side} effusion.<NBSP>` | "No right effusion." | "No right effusion. ." |
| `The {name} {is\|are} abnormal. {finding} is present.` | "… Steatosis is present." | "… steatosis is present." |

A placeholder that begins a field's first sentence does get its capital. She has no way to give one
to a later sentence's.

### For the owner to decide

README.md gives each of these as a choice or a limit, but each could hurt a user.

1. **A region that's spoken of whole loses where the finding is, and how many there are.** In a new
   blank template with "liver, spleen", both "a cyst", the whole report is "The examination shows a
   cyst." With just a pair of ovaries, both not seen, it's "The examination is not seen." In the CT
   sample, "a 5 mm stone" in both the gallbladder and the bile ducts gives "The biliary tree shows a
   5 mm stone." Matching exceptions are kept apart to avoid just that reading.
2. **With an "otherwise" sentence for the whole examination, the tick may not answer the question.**
   Give the CT sample "No other abnormality.", and tick the appendix. "Renal colic" still opens with
   the gallbladder, and never names the appendix or the bowel. This bears on README.md's open
   question.
3. **Moving a part can leave a report that vouches for what was abnormal.** In a blank template
   with "No other abnormality.", add "liver, spleen, lobes", and put "right lobe, left lobe" in the
   lobes. The spleen is "a mass", the left lobe is "a cyst", and the rest is normal. Move the lobes
   into the spleen, and the report is "The left lobe shows a cyst. / No other abnormality." A
   warning does say that findings were cleared, and offers Undo.
4. **Her own words can contradict the case, and nothing warns her.** The first is an ordinary way
   to write a report:
   - "No right effusion; no pneumothorax. The left pleural space contains a pneumothorax."
   - "There is consolidation in the left lower zone. No consolidation, and the lungs are otherwise
     clear."
   - "The right ureter contains a stone. No hydroureter. The left ureter contains hydroureter." Only
     one sentence of abnormal wording has to say which side.
   - "The ribs are intact, with no right fracture. The left ribs show a fracture."
   - "The right pleural space is clear on each side. The left pleural space contains a
     pneumothorax."
   - "The kidneys and ureters are normal. The right ureter contains an abnormality."
   - "The body is intact. / The body of the stomach shows an abnormality."
5. **A sentence can open the report ahead of the one that it leans on:** "The other organs (biliary
   tree, pancreas, spleen and adrenal glands) are normal. / The liver shows steatosis." And a
   sentence that a part keeps can be left until after "otherwise": "… No other abnormality. / The
   appendix is not inflamed."
6. **A shared sentence can get the count or the verb wrong:** "The liver and spleen show one cyst."
   when each has one, and "The liver and spleen isn't seen."
7. **If the saved templates are damaged, she can't get at any of them.** The page shows the samples
   with a warning, which goes at her next change. The old text stays in the browser's storage.

## 2027-01-09, second review, at 0e29d67

I looked where the review above didn't, and found two more bugs. The first puts one template's or
one case's words into another's report. Everything below was seen in the built page, in Chromium,
with real key presses and clicks. Each input starts from fresh samples.

### Tried

- Ctrl+Z and Ctrl+Shift+Z inside text fields, and Undo and Redo after opening another case or
  template.
- 30 runs of 120 random clicks, keys and edits. Nothing panicked, and the editor always showed what
  was saved. Undoing everything gave the samples, redoing it gave the same templates, and a reload
  gave the same report.
- Closed regions, moving parts by the keys, double clicks, a digit in the list of templates, typing
  in mid-sentence and with an input method, and clicking each sentence of the CT sample.
- Controls that disappear while their setting stays, `{side}` in other places in a sentence,
  punctuated descriptions, odd names, and a whole examination that has sides.
- Blocked storage, downloads of oddly named templates, and files with a byte order mark, in UTF-16,
  with no cases, with bad nesting or with a huge id.
- A spine of 269 parts whose names repeat at every level, and a library of 42 templates (2 MB). A
  keystroke takes under 0.1 s in both.
- A laptop's and a tablet's width, touch, dark mode and forced colors.

### Bugs

**1. Ctrl+Z in a field writes another template's or another case's text into it.**

- *Input:* In the CT sample, select all of the whole examination's "When normal", and delete it.
  Open the chest sample and its "Normal" case. Click in "When normal", and press Ctrl+Z once.
- *Right answer:* The CT's sentence comes back to the CT, or else nothing happens. The help gives
  Ctrl+Z as Undo, and the chest sample never had those words.
- *What it did:* The chest's report is "Normal chest radiograph.Normal CT of the abdomen and
  pelvis." That's saved with no warning, and is still there after a reload. The CT's field stays
  empty.

Descriptions cross between cases too. For both of these, first mark the right ureter abnormal in the
CT sample's "Normal", and type "a tumor".

| Input | Right answer | What it did |
|-|-|-|
| In "Renal colic", delete the ureter's description. Go back to "Normal", click in the ureter's, and press Ctrl+Z. | "Normal" never has a stone. | "The right ureter contains a tumora 5 mm stone." |
| In "Renal colic", click in the ureter's description. Press Ctrl+Z, and then Ctrl+Shift+Z. | "Renal colic" never has a tumor. | "The right ureter contains a 5 mm stonea tumora tumor." |

The Undo button does take the stray text out again, if she notices it before a reload.

Ctrl+Z can also undo the wrong change. Add " It is smooth." to the liver's "When normal", click
Suggest for "When abnormal", and press Ctrl+Z. The suggestion should go. It stays, and "It is
smooth." is deleted.

**2. A tick goes on changing the report after it has vanished from the editor.** This is minor,
since the report stays true.

- *Input:* In the chest sample's "Pneumonia", give the chest the "otherwise" sentence "No other
  abnormality." Tick the lung's "Keep its own sentence out of lists and “otherwise” sentences". Then
  delete the chest's sentence again.
- *Right answer:* Either the lung's editor still has the tick, or the report is as it first was:
  "There is consolidation in the left lower zone. The lungs are otherwise clear. …" She should be
  able to see and clear whatever shapes her report.
- *What it did:* The editor has no such tick, and the report begins "The right lung is clear. There
  is consolidation in the left lower zone. The left lung is otherwise clear." Nothing on the page
  says why, and it's the same after a reload.

**More inputs for the first review's bugs,** which are still there:

- Its bug 1 needs no odd character. Give a paired ovary `The {name} {measures|measure} 3 cm max. No
  cyst.`, tick it to keep its own sentence, and give the left one "a cyst". The report has "The right
  ovary measures 3 cm max. No cyst. The left ovary shows a cyst." A sentence that ends in `."` gets
  past as well.
- Its bug 2 also comes from a description. "a stone or a phlebolith?" gives "The left ureter contains
  a stone or a phlebolith?."

### For the owner to decide

1. **One move makes a sample contradict itself.** In the CT sample's "Normal", choose "Move out of
   its region" for the appendix, and give it "wall thickening". The report has "The bowel, including
   the appendix, is normal. / The appendix shows wall thickening." Nothing warns her. README.md lists
   this as a limit, but here the sentence was right when it was written, and has the part's exact
   name.
2. **`{side}` only reads well straight before a noun.** For both sides, `No effusion on the {side}.`
   gives "No effusion on the.", and `There is {finding} on the {side}.` gives "There is a cyst on the
   bilateral." `The {side} ovary is normal.` gives "The ovary is normal.", which reads as one ovary.
   The editor accepts them all, and the Gaps tab counts none.
3. **Redo can make its change out of sight.** Remove the CT sample's colon, open the chest sample,
   and click Undo. The CT opens with its colon. Redo removes it again, but opens the chest, where
   nothing has changed. Cases do the same.
4. **A key can mark a part that's hidden.** Select the liver, close the upper abdominal organs by
   their arrow, and press 2. The keys are on the region's row, and Alt+Shift+Down moves the region,
   but only the liver is marked.
5. **Two descriptions that print alike can fail to match.** "a stone" and "a stone." give "The right
   ureter contains a stone. The left ureter contains a stone." A doubled space or a no-break space
   keeps two sides apart too.
6. **Names that are typed in a usual way come out wrong,** until she corrects each one. "Small
   Bowel" and "McBurney point" become "small Bowel" and "mcBurney point". "kidneys" with a right and
   a left gives "The left kidneys show an abnormality." The guessed number gives "The menisci is not
   seen." and "The vas deferens are not seen."
