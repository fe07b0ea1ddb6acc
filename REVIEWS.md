# Reviews

## 2027-01-09, at 307a0b6

I found two bugs. The first makes a report contradict itself without a warning. Everything below
was seen in the built page, in Chromium. A slash separates paragraphs, and `<NBSP>` is a no-break
space (U+00A0), which looks like any other and often comes with text pasted from a document.

### Tried

- 150 drawn outlines with six cases each, ticked and unticked, read back from the page and compared
  with a separate model. In all 900, each reviewed structure was covered once with its own finding,
  and the opening paragraph was as README.md says.
- Pasted and oddly punctuated wording, and most of README.md's limits.
- Dragging parts, Undo and Redo (205 changes), the keys in menus and dialogs, Copy, a reload, two
  tabs, full storage, damaged storage and a phone's width.
- Files that were cut short, empty, opened twice, or had an id twice, and one with markup and emoji.
  A file and saved templates without the new tick both opened as before.
- 501 parts with 20 cases, where a keystroke takes about 0.2 s.

### Bugs

**1. A second sentence goes unnoticed after a no-break space, and denies the case's finding.**

- *Input:* In the chest sample's "Pneumonia", paste this into the lung's "When otherwise normal":
  `The {name} {is|are} otherwise clear.<NBSP> No consolidation.`
- *Right answer:* It isn't used, and the editor says why, as happens with an ordinary space.
  README.md says that each of its sentences needs a word such as "otherwise", and SPEC.md wants text
  that never contradicts itself.
- *What it did:* The editor accepts it. The report and Copy give "There is consolidation in the left
  lower zone. The lungs are otherwise clear. No consolidation."

The rule for one side fails in the same way:

- *Input:* In the chest sample's "Normal", the left pleural space is "a pneumothorax". Its "When
  normal" is `No {side} effusion.<NBSP> No pneumothorax.`
- *Right answer:* "[No wording: right pleural space normal]" and a gap, as with an ordinary space.
  README.md says that each sentence of normal wording has to say which side.
- *What it did:* "No right effusion. No pneumothorax. The left pleural space contains a
  pneumothorax." The Gaps tab counts 0.

These get past the rule for one side too:

- `No {side} effusion.<NBSP>No pneumothorax.`
- `No {side} effusion (or thickening.) No pneumothorax.`
- `No {side} effusion.No pneumothorax.`
- `No {side} effusion` and `No pneumothorax` on two lines, with no full stops. The report also runs
  them together, as "No right effusion No pneumothorax." An "otherwise" field does the same.

**2. The report gets capitals and full stops wrong in wording that the editor accepts.** This is
minor, but it's copied with the report. The first three are the pleural space's "When normal", in
the case just above. The last is the CT sample's liver's "When abnormal", with "steatosis".

| Input | Right answer | What it did |
|-|-|-|
| `No {side} effusion. {name} {is\|are} clear.` | "… Right pleural space is clear." | "… right pleural space is clear." |
| `No {side} effusion. (The {name} {is\|are} clear.)` | "… is clear.)" | "… is clear.)." |
| `No {side} effusion.<NBSP>` | "No right effusion." | "No right effusion. ." |
| `The {name} {is\|are} abnormal. {finding} is present.` | "… Steatosis is present." | "… steatosis is present." |

A placeholder that begins a field's first sentence does get its capital. She has no way to give one
to a later sentence's.

### For the owner to decide

README.md gives each of these as a choice or a limit, but each could hurt a user.

1. **A region that's spoken of whole loses where the finding is, and how many there are.** In a new
   blank template with "liver, spleen", both "a cyst", the whole report is "The examination shows a
   cyst." With just a pair of ovaries, both not seen, it's "The examination is not seen." In the CT
   sample, "a 5 mm stone" in both the gallbladder and the bile ducts gives "The biliary tree shows a
   5 mm stone." Matching exceptions are kept apart to avoid just that reading.
2. **With an "otherwise" sentence for the whole examination, the tick may not answer the question.**
   Give the CT sample "No other abnormality.", and tick the appendix. "Renal colic" still opens with
   the gallbladder, and never names the appendix or the bowel. This bears on README.md's open
   question.
3. **Moving a part can leave a report that vouches for what was abnormal.** In a blank template
   with "No other abnormality.", add "liver, spleen, lobes", and put "right lobe, left lobe" in the
   lobes. The spleen is "a mass", the left lobe is "a cyst", and the rest is normal. Move the lobes
   into the spleen, and the report is "The left lobe shows a cyst. / No other abnormality." A
   warning does say that findings were cleared, and offers Undo.
4. **Her own words can contradict the case, and nothing warns her.** The first is an ordinary way
   to write a report:
   - "No right effusion; no pneumothorax. The left pleural space contains a pneumothorax."
   - "There is consolidation in the left lower zone. No consolidation, and the lungs are otherwise
     clear."
   - "The right ureter contains a stone. No hydroureter. The left ureter contains hydroureter." Only
     one sentence of abnormal wording has to say which side.
   - "The ribs are intact, with no right fracture. The left ribs show a fracture."
   - "The right pleural space is clear on each side. The left pleural space contains a
     pneumothorax."
   - "The kidneys and ureters are normal. The right ureter contains an abnormality."
   - "The body is intact. / The body of the stomach shows an abnormality."
5. **A sentence can open the report ahead of the one that it leans on:** "The other organs (biliary
   tree, pancreas, spleen and adrenal glands) are normal. / The liver shows steatosis." And a
   sentence that a part keeps can be left until after "otherwise": "… No other abnormality. / The
   appendix is not inflamed."
6. **A shared sentence can get the count or the verb wrong:** "The liver and spleen show one cyst."
   when each has one, and "The liver and spleen isn't seen."
7. **If the saved templates are damaged, she can't get at any of them.** The page shows the samples
   with a warning, which goes at her next change. The old text stays in the browser's storage.
