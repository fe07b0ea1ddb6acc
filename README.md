# Report Templates by Anatomy

This web page is for a radiologist who is designing report templates, and wants short text that
never contradicts itself. She makes an outline of the body's regions and what's inside them, writes
wording at each level, and tries it on invented cases. The report beside the outline uses the
broadest sentence that's still true, so it withdraws one that calls a region normal as soon as
anything in that region isn't. The page also points out the findings that have no wording yet.

It has no server, and saves in the browser. It's written in Stet, whose pages are experimental, and
it has only been tried in Chromium. The sample wording is an illustration, and not clinical advice.

## Start it

You need Stet, and Node 22.15 or later. Run this in the project's folder, and open
http://127.0.0.1:8080.

    stet run --watch

The page opens on a sample. The outline is on the left, the report is in the middle, and the editor
for the selected row is on the right.

## Make a first report

1. Open the "…" menu beside the template's name, and choose **New blank template**. It has one row,
   "Examination", which comes with a few general sentences.
2. Type `uterus, ovary, cervix` in the field below the outline, and click **Add**.
3. Click **Ovary** in the outline. In the editor, tick **Has a right and a left**, and type this in
   **When abnormal**. The page fills in whatever is in braces.

       The {name} {contains|contain} {finding}.

4. Each row has four buttons, which mark it normal, abnormal, not seen or unreviewed. Click the
   first on the **Examination** row, to mark everything normal. The report says:

       Normal examination.

5. On the **Ovary** row, click the second button after "L", to mark the left ovary abnormal. A field
   called **Left ovary** appears below the report. Type `a 3 cm cyst` in it. "Normal examination."
   is now listed as withdrawn, and the report says:

       The left ovary contains a 3 cm cyst.

       The uterus, cervix and right ovary are normal.

6. Click **Copy**, and those two paragraphs are on the clipboard.

## What is proved, in brief

Stet proves these for every outline and every case:

- The page never chooses a sentence that calls a whole region normal while anything in it, on the
  sides that the sentence speaks for, is abnormal, not seen or unreviewed.
- The report accounts exactly once for everything that has been reviewed, and for nothing else.
- Left and right are combined only when their findings match.
- A finding goes without wording only if she has none that can be used, and the check for missing
  wording finds every such finding.

The proofs are about which of her sentences is chosen. Reading her words, filling them in, and the
page itself, with its saving and Undo, are only tested. The page can't tell what her words mean, so
they can still make a report contradict itself. [Limits](#limits) has examples, and
[Proofs and tests](#proofs-and-tests) has the full lists.

## Terms

The rest of this file uses these words.

- A **part** is a row of the outline. A **region** is a part with others inside it, and any other
  part is a **structure**. The top part is the **whole examination**.
- A part **has sides** if it, or a region round it, has a right and a left. Its two sides together
  are a **pair**, which goes by the part's "Both together" name, such as "ovaries".
- A **case** gives each structure a **finding** on each side. That's one of the four **marks**, and
  for an abnormality its **description** too.
- An **exception** is a structure that's abnormal or not seen. An unreviewed one is not an exception.
- A **template** is an outline with its wording and its cases. Each part has a **field** of wording
  for each situation, and one field can hold several sentences.
- A **statement** is what one field becomes in the report. It **covers** some parts, on one side or
  both, and gives them one finding.
- A region's **list** names those of the parts directly in it that are still normal. Its
  **"otherwise" sentence** calls the rest of it normal without naming them.
- A region **lends** its "abnormal" and "not seen" sentences, if they have `{name}`, to the parts
  inside it that have no usable one nearer. Those parts **borrow** them. Normal sentences aren't lent.
- A **gap** is a finding for which a structure has no wording. In a report it appears as a **note**
  in brackets, which counts as its one statement and is copied with the rest.
- A part **stands alone** if it's ticked "Keep its own sentence out of lists and “otherwise”
  sentences". It's **pinned** if it's ticked "Open the report with it".

## Using the page

- **Mark** a part with its buttons, or the selected part with the keys 1 to 4. The keys mark both
  sides, and Tab reaches the buttons for one. Marking a region marks everything in it.
- **Jump** to a row by typing its name in the outline. Once a letter is typed, the digits that follow
  are part of the name and mark nothing, until a pause of a second, an arrow key or a click. That
  holds wherever the focus is, though only the outline jumps. A name that's typed in a menu or a
  dialog also ends when that closes.
- **Read** the report. Point at a statement to see what it covers, and click it to open its field.
  The sentences that were withdrawn are listed below the report, with the reasons.
- **Build** the outline by adding parts inside the selected one, and dragging them into place.
- **Close the gaps.** The Gaps tab lists every gap, whether or not the open case runs into it. Write
  goes to the missing sentence. Try opens a case that runs into it, and never changes one of hers.
- **Invent** a case with the dice, which replace the case that's called "Random".
- **Keep** several templates. Each can be downloaded and opened again.
- **Undo** with Ctrl+Z, and redo with Ctrl+Shift+Z, or in any field with Ctrl+Y. In a part's names,
  its wording and a description, the keys do just what the buttons do. In "Parts to add" and the
  renaming dialogs, they go through only what was typed in that field. So text never lands in a
  template, case or part that it wasn't typed in. The last 200 changes can be undone, until the page
  is reloaded or another tab changes something. Opening a template or a case that's already there
  is no change.

All tabs show the same template and case. A change that couldn't be saved is tried again with the
next change, and not when she only looks at something. If another tab has saved since, both versions
of a template are kept.

## Rules

### Placeholders

| Placeholder | Becomes |
|-|-|
| `{name}` | spleen, left kidney, kidneys |
| `{one\|many}`, such as `{is\|are}` | Whatever is before the bar for a singular, and after it for a plural |
| `{side}` | right or left. For both sides it's "bilateral" in an abnormality, and otherwise nothing |
| `{parts}` | The parts in a list, as in "bladder, ureters and left kidney" |
| `{finding}` | The description, or else "an abnormality" |

Where "-sided" directly follows `{side}`, it's kept after "right" or "left", and is otherwise
dropped. So `No {side}-sided effusion.` gives "No right-sided effusion." or "No effusion."

**Her own words** are those that she typed in a field, including the ones that `{one|many}` gives
where they would be read. A name or a description that's put in isn't among them. The rules below
ignore capitals when they look for a word or a name. Every kind of space, such as a no-break or a
zero-width one, counts as an ordinary one, in wording, names and descriptions.

### Sentences, capitals and stops

Only her own words decide where a sentence ends. One ends:

- at ".", "!" or "?" and a space, unless the word is "e.g.", "i.e.", "cf.", "incl.", "vs.", "max."
  or "approx.";
- wherever a capital follows a line break, ".", "!" or "?", with only spaces, closing brackets and
  closing quotation marks between. That goes for "max." and "approx." too, but not for the stops of
  the other five.

The page supplies capitals and full stops:

- A field's first sentence gets a capital, and so does a later one that begins with something in
  braces. Her own words in a later sentence keep the capitals that she typed.
- A field's end, and a line break that ends a sentence, get a full stop if there's no stop yet. One
  that only closing brackets or quotation marks follow will do: "(The lungs are clear.)"
- No full stop is printed directly after "?" or "!", even if the wording has one. So `The {name}
  {contains|contain} {finding}.` can end in "fluid or thickening?"

### One side or both

A field's wording is used for **one side** only if all of these hold:

- **It says which side,** with `{name}`, `{side}` or `{parts}`. So "No hydronephrosis." is never said
  of one normal kidney. In normal or "otherwise" wording, each sentence needs such a placeholder,
  unless it begins with "It", "Its", "They" or "Their". Wording for "abnormal" or "not seen" needs
  just one, so that it can go on to say "Follow-up is advised."
- **It has no word for both sides.** Those are "both", "bilateral", "bilaterally", "either" and
  "neither". One in `{one|many}` counts if that side could be given it, and a list can always be
  given `many`.
- **It names no pair** in whole words outside braces. That's the part's own pair, or that of a region
  round it or of anything inside it at any depth. So `The ovaries are normal, with no {side} mass.`
  is only said of both, and so is a kidney's `The {name} {is|are} normal, with smooth renal
  cortices.` A name that's the same for one side and for both, such as "ribs", doesn't count.

It's used for **both sides**, or for a part without sides, only if no `{side}` follows her word "the"
with just spaces between. So `No effusion on the {side}.` serves one side only. A `{side}` that has
"-sided" or a `{one|many}` next doesn't count, so `The {side} {space is|spaces are} clear.` serves
both.

Where wording can't be used, the editor says why. Other wording then takes over, or else each side
gets its own statement, or else there's a gap.

### Findings that match

Two findings match if they have the same mark and the same description, which includes having none.
A region whose structures all match is spoken of whole if there's wording for it, and matching sides
are combined.

Then exceptions that match share a statement, if they're directly in one region and borrow the same
sentence from the same region: "The mid zones and left lower zone show consolidation." `{name}`
becomes their names, ordered and written as in a list, with a plural verb. The statement takes the
place and paragraph of the earliest that it replaces, and clicking it opens the lent sentence. These
stay separate:

- a part's own sentence, and notes;
- a sentence with `{side}`, or with a word for both sides, even in braces;
- a sentence in which the next word after any `{name}` is outside braces and ends in "s", with only
  spaces between. So `The {name} is not seen.` is lent to each part by itself, and `The {name}
  {is|are} not seen.` is shared. A word runs on through a hyphen or an apostrophe, and one that ends
  in braces, as `pass{es|}` does, isn't outside them;
- a description that's empty, or begins with a digit or the word "a" or "an". "The liver and spleen
  show a cyst" would read as one cyst.

### Otherwise normal

An "otherwise" sentence, such as `The {name} {is|are} otherwise clear.`, has normal wording's
placeholders. Each sentence in its field needs "otherwise", "other", "remaining", "remainder", "rest"
or "elsewhere", as a whole word outside braces. Without that it isn't used, and the editor says why.

- It's used when the region has an exception, and nothing that's unreviewed.
- It takes over whatever the report would have called normal in the region, including notes, a side
  named in an outer list, and inner regions' "otherwise" sentences. With nothing to take over, it
  isn't used.
- A part that stands alone keeps any normal or "otherwise" sentence of its own that it would have
  had. So such a lung keeps "The right lung is clear." even from its own "otherwise" sentence. The
  checkbox is offered if the part's region has a list, or any region round it has "otherwise"
  wording, and is shown for as long as it's ticked.
- A region without sides says it if it takes over anything, even if all of that is on one side.
- A region with sides says it of both if it takes over something on each. If it can't be said of
  both, each side is tried by itself, and takes over only what would be named on that side alone.
- It comes after everything else in its region, right before left. The whole examination's is in
  the last paragraph. A pin can change both, but never puts it ahead of its exceptions.
- If the region has normal structures, exceptions and unreviewed structures, the sentence for all of
  it is listed as withdrawn, with just the unreviewed ones as the reason. One side's may still be
  said.
- It neither makes nor closes a gap in the Gaps tab.

### The opening paragraph

Pinning a part lets the report answer the question first. Every part but the whole examination can
be pinned, and the outline then shows a pin beside it. The pin belongs to the template, so it holds
in every case. It's saved and downloaded, stays with a part that's moved or renamed, and can be
undone. New parts, the samples and earlier templates have none, and one that a hand-edited file puts
on the whole examination is ignored.

- The report opens with one paragraph, which has each statement that covers any structure of a pinned
  part, on either side and whatever its finding. A part that's wholly unreviewed moves nothing.
- An "otherwise" sentence that moves brings each statement about an exception in its region, on the
  sides that it speaks for: "The right ureter contains a 5 mm stone. The urinary tract is otherwise
  normal." It doesn't bring a normal sentence that a part keeps, and an exception that moves brings
  nothing.
- A statement moves whole, even if it's a list, a note or a broader region's. None is added, dropped,
  repeated or reworded. Those that move keep their order, and the rest keep their order and their
  paragraphs. A paragraph that's left empty goes, and Copy gives the report as it's shown.

### Parts that share a name

A name is shared if another part anywhere in the outline has it, ignoring spacing. A part with sides
also has its pair's name and its name with a side, so a paired "lobe" shares "lobes" or "left lobe"
with a part that's called that.

- A shared name is followed by "of the" and its region, and by that one's region if its name is
  shared too: "annulus of the disc of the L4-5 level". The verb agrees with the part.
- A list with any shared name adds its region once, at the end.
- The side goes on the outermost added region that has sides, and otherwise stays on the part:
  "body of the left medial meniscus". For both sides, each name that has sides is plural. In a list
  that mixes sides, they stay on the parts: "anterior horns and right body of the medial menisci".
- Nothing is added if her own words name every region that would be, by any of its names. A name
  doesn't count inside another part's longer one, as "bowel" is in "small bowel", and one that's
  shared needs its own region named too.
- But a lent sentence whose words fit two parts of one name, as in `Metal by the medial meniscus and
  lateral meniscus hides the {name}.`, does get the region for each, or they'd read alike. The Gaps
  tab doesn't list that sentence.
- Notes, previews, description fields, withdrawn sentences and the Gaps tab name parts in the same
  way. The outline's rows, and the controls below them, keep the short names.
- Two parts with one name directly in the same region can't be told apart, and nor can what's inside
  them. The Gaps tab points them out until one is renamed or removed, and counts each such name once.
  It does the same if a name such as "body of the pancreas" is just what the page would call another
  part.

### Editing the outline

- A finding is never passed on to parts or sides that she hasn't looked at. So a new part is
  unreviewed in every case, and so is one that gains or loses its sides.
- A structure that gains parts loses its own finding. If it was an exception, and the parts that
  moved in are all normal, they become unreviewed.
- When an edit clears an exception's finding from a part that's still there, a warning names the
  cases, and Undo brings it back.

## Limits

**The page can't tell what her words mean.** They're hers to check, and the Gaps tab doesn't look at
them. So a report can still contradict itself or mislead:

- A shared name that she spells out gets no region added: "The body is intact. The body shows a
  tear."
- A name such as "the ribs" is the same for one side and for both: "The ribs are intact, with no
  right fracture. The left ribs show a fracture."
- The page doesn't read clauses, as in "No cyst, and the right ovary is normal". It knows only five
  words for both sides, and "each side" isn't among them.
- An "otherwise" sentence only needs one of its six words somewhere, so "No consolidation, and the
  lungs are otherwise clear" is said after a consolidation.
- A sentence that leans on the one before it, as a list does if it begins "The other", moves to the
  opening paragraph without it.
- A sentence can vouch for a part that's beside its own, as one for a kidney does if it mentions "the
  ureters". So can a list or a lent sentence, if it names a pair beside the part that it's said of.

**Its grammar goes by a few signs.**

- A sentence's end is seen where there's none in "approx. L4", "St. Jude", "A.P.", "?PE" and "[cf.
  CT]", and where a line is wrapped just before a word such as "CT". That can keep wording from being
  used. It also puts a full stop at the end of the wrapped line, even after a comma or a colon.
- A new sentence is missed if it begins with a small letter, a digit, an opening bracket or a
  placeholder such as `{name}`, unless a stop and a space come just before it. So is one that follows
  "vs." or another of those five on the same line, or "max." without a capital. `No {side} effusion`
  with `no pneumothorax` on the next line is one sentence, and is said of one side.
- `{side}` is only looked at after "the". Anywhere else that it needs "right" or "left", it's garbled
  for both sides: `No effusion on her {side}.` gives "No effusion on her.", and `Clear ({side}).`
  gives "Clear ()." Nor is it looked at before "-sided" or a `{one|many}`, so `No effusion on the
  {side} {is|are} seen.` is garbled too, and `The {side}-sided ovary is normal.` reads as one ovary.
- Only the word directly after `{name}` is looked at to tell whether a verb is singular. So `The
  {name} also shows {finding}.`, `The {name} isn't seen.` and `Nor is the {name} seen.` are shared
  with the wrong verb, and `The {name} margins are blurred.` stays separate though it needn't. A
  pair, a plural name and a list still get their sentence as it's written: "The kidneys is not seen."
  A verb that's written as `{is|are}` always agrees.
- The page can't tell "Achilles" from "Liver", so a new name loses its capital, which she can put
  back in the editor. Plurals are guessed, and can be corrected there too.

**Descriptions are compared as text.**

- Descriptions that differ by a stop, a capital or a doubled space don't match. So "a stone" and "a
  stone." give "The right ureter contains a stone. The left ureter contains a stone."
- A region that's spoken of whole loses where the finding is, and how many there are. With "a 5 mm
  stone" in both the gallbladder and the bile ducts, the CT sample says "The biliary tree shows a 5
  mm stone."
- Only a description's start is looked at to tell whether it counts something. So "one cyst", "two
  cysts", "the stent" or "scarring and a cyst" is shared, and "The liver and spleen show two cysts"
  doesn't say that each has two. To keep them apart, begin with a digit, "a" or "an", or give a part
  its own sentence.

**The keys, Undo and saving have limits too.**

- A key marks the selected part even when its region is closed. Select the liver, close the upper
  abdominal organs by their arrow and press 2, and only the hidden liver is marked.
- A name that begins with a digit can't be jumped to by typing. Nor can one in a closed region.
- Redo can make its change in a template that it doesn't open. Remove the CT sample's colon, open the
  chest sample and click Undo, and the CT opens with its colon. Redo removes it again, but opens the
  chest. The same goes for cases.
- Undo and Redo in the browser's own menus do nothing, since the browser keeps one history for all of
  the page's fields, whichever template they were showing.
- Downloading is the backup. Templates are kept in the browser's local storage, where a browser
  that's killed can lose its last minute of saves. Saved templates that can't be read are set aside,
  and the page offers no way to them.

## Proofs and tests

### Proved

These hold for every outline and case. The claims' terms are defined in site/src/rules.stet. The
proofs take the reading of her words as given, and end before the placeholders are filled in. They
don't rule out a panic, since they're about calls that return.

**What a report states** (report.stet):

1. Each statement is true of all that it covers. So none calls a region normal if any structure in
   it is abnormal, not seen or unreviewed, on a side that the statement speaks for.
2. Every reviewed structure is covered by exactly one statement on each side, and an unreviewed
   one by none.
3. No statement covers both sides of a structure unless their findings match.
4. The broadest true wording is used. A part isn't covered by itself if a region round it has a
   usable sentence that says the same. Two sides aren't split if a sentence for both would be true,
   unless a region's sentence can cover one of them. A part without sides is never given a side.
   Which "otherwise" sentence then takes a part over is left to rule 6.
5. Parts share a statement only if their findings match. Those that are named together are directly
   in one region. Either they're normal and in its list, or they all borrow the same sentence. That
   sentence has no `{side}`, no word for both sides, and no word such as "is" right after `{name}`.
6. An "otherwise" sentence covers only normal structures in its region. On the sides that it speaks
   for, the region has an exception and nothing unreviewed. Each of those exceptions is stated
   before it, whichever parts are pinned.

   Suppose a region without sides has a usable "otherwise" sentence, an exception and nothing
   unreviewed. Then that sentence, or an outer region's, covers all that's normal there, unless a
   part stands alone.

**Which sentence says it** (wording.stet, problems.stet and prose.stet):

7. Each statement is given wording that she wrote for that mark. It's the part's own, its region's
   list, or a lent sentence. An "otherwise" statement has its region's own wording, with a word such
   as "other" in each sentence.
8. Wording is used for one side, or for both, only as [One side or both](#one-side-or-both) allows.
9. `{side}` is given the right word for every part that the statement names, and a list never has
   `{side}`.
10. A statement goes without wording only if rules 7 and 8 leave none of hers to use. It's then about
    one structure, and that gap is among those found for the Gaps tab (gaps.stet).

**What a case holds** (findings.stet, template.stet and outline.stet):

11. Marking or describing a part sets just the structures in it, on just the sides that were chosen.
    In a new case, nothing is reviewed. A part has a mark to show exactly when all its structures
    have that mark.
12. After the outline is edited or a file is opened, no case holds a finding for a structure that's
    gone, or that has gained or lost its sides. A part that's added gets an id that no other has.
13. No edit to the outline leaves a part that was an exception wholly normal. An edit can still
    clear its finding, and the report may then call some of it normal, or say "No other
    abnormality." The warning that she gets is only tested.
14. Try opens a case with the findings of the gap's example, and leaves every case that she had as
    it was.
15. An outline stays properly nested, with no id used twice, however it's edited. For one that's read
    from a file or from storage, that's checked as the page runs, and one that fails is refused.

**What counts as a change** (library.stet and template.stet):

16. Opening a template or a case isn't a change, and nor is Try where its case is there already. Any
    other difference in the templates is. That Undo and Redo go by this is only tested.

**What opens the report** (opening.stet and prose.stet):

17. Just the statements that [The opening paragraph](#the-opening-paragraph) names are moved, and
    the order and the paragraphs are as it says. This is proved of the step that moves them. That
    the report is put through that step is only tested.
18. Moving statements never adds, drops, repeats or rewords one, and with nothing pinned the
    paragraphs are left as they were. That a pin has no say in which statements there are, or in
    their words, is only tested.

### Only tested

- **Reading her words:** the braces, where a sentence ends, a pair's name, and spotting a name, a
  word for both sides or a "the" before `{side}`. Generated tests join two runs of words by every
  kind of stop, space and bracket, and the samples are tried with each kind of space.
- **The choices that the proofs leave open:** which sentence wins when several could be used, the
  order of the statements beyond rules 6 and 17, and which descriptions stay separate. Generated
  tests compare four more with plain models:
  - that a region with sides says its "otherwise" sentence wherever it's due, of the right sides;
  - that an outer region's takes over an inner one's just if that doesn't stand alone;
  - that matching exceptions always do share a statement;
  - that pins only rearrange the report that there would have been.
- **The finished text,** with its names, plurals, verbs, lists, "-sided", capitals and stops.
  Generated tests draw outlines and wording, read the reports back, and check rules 1 to 3 against
  them. Others draw outlines whose names often coincide, and check that the names which the page
  supplies never make two parts read as one, unless the Gaps tab points out them or their regions.
- **Editing:** that a part is moved or removed as she asked, that findings stay with their
  structures, and that a new part starts unreviewed. A generated test compares two cases with a plain
  ledger.
- **Advice:** which sentences are listed as withdrawn and why, and what the editor says beneath a
  field. Also that each listed gap shows in its example, that a sentence in its field closes it, and
  that nothing which the editor hides changes a report or its gaps.
- **The page:** what it draws and copies, which part and side a button passes on, the keys, saving,
  Undo, files and two tabs at once. That includes the example above. The undo keys are tried in
  Chromium, from every kind of field and dialog.

## The code

    stet test       # needs Chromium too
    stet prove
    stet release    # writes the site to site/dist

The code is all in site/src.

| Job | Files |
|-|-|
| What's saved | part, outline, findings, template, library and samples |
| Her wording | sentence reads a field, sentence_checks judges her words, and sentence_filling fills them in. problems has every reason why a sentence isn't used, and wording finds the one that is |
| English | grammar, spaces, whole_words, sentence_ends and punctuation |
| From a case to a report | coverage chooses the parts, report groups them with otherwise and matching, opening picks those that come first, and prose writes them out with subject and naming |
| What's proved | rules defines the claims' terms, and proofs/ has their lemmas |
| Advice | gaps, twins, withdrawn, preview and invent |
| The page's state | workspace has the commands, saving the storage that tabs share, and history the steps to undo. editing, pointer and outline_tree have the rest |
| The keys | keyboard has the shortcuts, typed_name a name that's being typed, and undo_keys Undo inside a field |
| The views | app, and the files that it draws |

The tests of x.stet are in x.tests, and the other .tests files each have one subject. They share
three files of helpers: fixtures has outlines and reports, generators has drawn ones, and page works
the page. The spec functions, and the tests' plain models and readers, repeat some of the code on
purpose, so that one slip can't change both.

The page uses Stet's look, tree view, tabs, menus, dialog, toasts, tooltips, shortcuts, icons and
undo. It leaves out extra/panes, which keeps its panes in one row or one column, because these three
rearrange themselves for a tablet and a phone. Dragging is the tree view's own. Its jump to a typed
name is overruled, because an arrow doesn't end that name, and a digit can begin one.
