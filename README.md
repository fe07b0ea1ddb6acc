# Report Templates by Anatomy

A web page for a radiologist who is designing report templates. She nests regions and structures,
writes their wording and tries invented cases. The report beside the outline uses the broadest
sentence that's still true, and withdraws it as soon as any part beneath it is an exception.

It has no server, and saves in the browser. It's written in Stet, whose pages are experimental, and
has only been tried in Chromium. The sample wording is an illustration, and not clinical advice.

    stet run --watch    # serves it at http://127.0.0.1:8080
    stet test           # needs Node 22.15 or later, and Chromium
    stet prove
    stet release        # writes the site to site/dist

## Using it

- **Mark** a part normal, abnormal, not seen or unreviewed, with its buttons or the keys 1 to 4.
  The keys mark both sides, and Tab reaches the buttons for one. Marking a region marks everything
  in it. Describe each abnormality below the report.
- **Jump** to a row by typing its name in the outline. Once a letter is typed, the digits that follow
  are part of the name and mark nothing, until a pause of a second, an arrow key or a click. That
  holds wherever the focus is, though only the outline jumps. A name that's typed in a menu or a
  dialog also ends when that closes.
- **Read** the report. Point at a sentence to see what it covers, and click it to reword it. The
  sentences that were withdrawn are listed below it, with the reasons.
- **Build** the outline by adding parts inside the selected one, and dragging them into place.
- **Answer the question first** by ticking "Open the report with it" in a part's editor.
- **Close the gaps.** The Gaps tab lists each combination that has no wording, whether or not the
  open case runs into it. Try opens a case that does, and Write goes to the missing sentence. It
  also lists the parts that can't be told apart, until one is renamed or removed.
- **Keep** several templates, each with its own cases. A template can be downloaded and opened
  again. The last 200 changes can be undone, until the page is reloaded or another tab changes
  something. Opening a template or a case that's already there is no change.
- **Undo** with Ctrl+Z, and redo with Ctrl+Shift+Z. In a part's names, its wording and a description,
  they do just what the buttons do. In "Parts to add" and the renaming dialogs, they go through only
  what was typed in that field. In any field, Ctrl+Y redoes too. So text never lands in a template,
  case or part that it wasn't typed in.

### Wording

| Placeholder | Becomes |
|-|-|
| `{name}` | spleen, left kidney, kidneys |
| `{is\|are}` | Whatever is before the bar for a singular, and after it for a plural |
| `{side}` | right or left. For both sides it's "bilateral" in an abnormality, and otherwise nothing |
| `{parts}` | A region's remaining normal parts, as in "bladder, ureters and left kidney" |
| `{finding}` | The case's description, or else "an abnormality" |

Where "-sided" directly follows `{side}`, it's kept after "right" or "left", and is otherwise
dropped. So `No {side}-sided effusion.` gives "No right-sided effusion." or "No effusion."

Where `{side}` follows the word "the", ignoring capitals and with only spaces between, the field's
wording serves one side only, unless "-sided" or a `{one|many}` comes next. So `No effusion on the
{side}.` is never used for both sides or for a part without sides, and the editor says why. Other
wording takes over, or else each side gets its own statement, or else there's a gap. `The {side}
{space is|spaces are} clear.` still serves both. A "the" in `{one|many}` counts where it would be
read.

### Where a sentence ends

The rules for one side and for "otherwise" apply to each sentence in a field. Every kind of space,
such as a no-break or a zero-width one, counts as an ordinary one, in wording, names and
descriptions. A sentence ends:

- at ".", "!" or "?" and a space, unless the word is "e.g.", "i.e.", "cf.", "incl.", "vs.", "max."
  or "approx.";
- wherever a capital follows a line break, ".", "!" or "?", with only spaces, closing brackets and
  closing quotation marks between. That goes for "max." and "approx." too, but not for the stops of
  the other five.

For this, only her own words count, including those that `{one|many}` gives. A name or a
description that's put in never ends a sentence, and its capital never begins one.

The page supplies capitals and full stops:

- A field's first sentence gets a capital, and so does a later one that begins with something in
  braces. Her own words in a later sentence keep the capitals that she typed.
- A field's end, and a line break that ends a sentence, get a full stop if there's no stop yet. One
  that only closing brackets or quotation marks follow will do: "(The lungs are clear.)"
- No full stop is printed directly after "?" or "!", even if the wording has one. So `The {name}
  {contains|contain} {finding}.` can end in "fluid or thickening?"

### Otherwise normal

A region can have a sentence for "When otherwise normal", such as `The {name} {is|are} otherwise
clear.` It has normal wording's placeholders, and its rules for one side, pairs and shared names.
Each of its sentences needs "otherwise", "other", "remaining", "remainder", "rest" or "elsewhere",
as a whole word outside braces, ignoring capitals. Without that it isn't used, and the editor says
why.

- It's used when the region has a structure that's abnormal or not seen, and none that's unreviewed.
- It takes over whatever the report would have called normal in the region, including notes in
  brackets, a side named in an outer list, and inner regions' "otherwise" sentences. With nothing to
  take over, it isn't used.
- A part that's ticked "Keep its own sentence out of lists and “otherwise” sentences" keeps any
  normal or "otherwise" sentence of its own that it would have had. So such a lung keeps "The
  right lung is clear." even from its own "otherwise" sentence. That tick is offered wherever a
  region round the part has such wording, and is shown for as long as it's ticked.
- A region without sides says it if it takes over anything, even if all of that is on one side.
- A region with sides says it of both if it takes over something on each. If it can't be said of
  both, each side is tried by itself, and takes over only what would be named on that side alone.
- It comes after everything else in its region, right before left. The whole examination's is in
  the last paragraph. Opening the report with a part can change both, but never puts it ahead of
  its exceptions. Pointing at it shows just what it covers, and clicking it opens its field.
- If the region has normal, unreviewed, and abnormal or unseen structures, the sentence for all of
  it is listed as withdrawn, with just the unreviewed ones as the reason. One side's may still be
  said.
- It neither makes nor closes a gap in the Gaps tab.

### Matching exceptions

Parts directly in one region share a statement if they borrow the same sentence from the same
region, and are all not seen, or all have the same description: "The mid zones and left lower zone
show consolidation." `{name}` becomes their list, ordered and named as a normal list is, with a
plural verb. The statement takes the place and paragraph of the earliest that it replaces, and
clicking it opens the lent sentence. A region that can be spoken of whole still is, and matching
sides are combined first. These stay separate:

- a part's own sentence, and notes in brackets;
- a sentence with `{side}`, or with any of the five words for both sides, even in braces;
- a sentence in which the next word after any `{name}` is outside braces and ends in "s", ignoring
  capitals, with only spaces between. So `The {name} is not seen.` is lent to each part by itself,
  and `The {name} {is|are} not seen.` is shared. A word runs on through a hyphen or an apostrophe,
  and one that ends in braces, as `pass{es|}` does, isn't outside them;
- a description that's empty, or begins with a digit or the word "a" or "an", ignoring capitals.
  "The liver and spleen show a cyst" would read as one cyst.

### The opening paragraph

Every part but the whole examination can be ticked "Open the report with it", and the outline then
shows a pin beside it. The tick belongs to the template, so it holds in every case. It's saved and
downloaded, stays with a part that's moved or renamed, and can be undone. New parts, the samples and
earlier templates have nothing ticked.

- The report opens with one paragraph, which has each sentence that covers any structure of any
  ticked part, on either side and whatever its finding. A note in brackets counts as a sentence. A
  part that's wholly unreviewed moves nothing.
- A sentence moves whole, even if it's a list or a broader region's. None is added, dropped,
  repeated or reworded, and those that move keep their order.
- An "otherwise" sentence that moves brings each sentence about something abnormal or not seen in
  its region, on the sides that it speaks for: "The right ureter contains a 5 mm stone. The urinary
  tract is otherwise normal." It doesn't bring a normal sentence that a part keeps, and an exception
  that moves brings nothing.
- The sentences that are left keep their order and their paragraphs, and a paragraph that's left
  empty goes. Copy gives the report as it's shown.
- If a file that was edited by hand ticks the whole examination, that tick is ignored.

### Parts that share a name

A name is shared if another part anywhere in the outline has it, ignoring capitals and spacing. A
part with sides also has its "both together" name and its name with a side, so a paired "lobe"
shares "lobes" or "left lobe" with a part that's called that.

- A shared name is followed by "of the" and its region, and by that one's region if its name is
  shared too: "annulus of the disc of the L4-5 level". The verb agrees with the part.
- A list with any shared name adds its region once, at the end.
- The side goes on the outermost added region that has sides, and otherwise stays on the part:
  "body of the left medial meniscus". For both sides, each name that has sides is plural. In a list
  that mixes sides, they stay on the parts: "anterior horns and right body of the medial menisci".
- Nothing is added if the sentence's own words name every region that would be, by any of its
  names. The words that `{one|many}` gives are her own, and a case's description isn't. A name
  doesn't count inside another part's longer one, as "bowel" is in "small bowel", and one that's
  shared needs its own region named too.
- The exception is a lent sentence whose words fit two parts of one name, as in `Metal by the medial
  meniscus and lateral meniscus hides the {name}.` Each then gets its region, or they'd read alike.
  The Gaps tab doesn't list that sentence.
- Notes in brackets, previews, description fields, withdrawn sentences and the Gaps tab name parts
  in the same way. The outline's rows, and the controls below them, keep the short names.
- Two parts with one name directly in the same region can't be told apart, and nor can what's inside
  them. The Gaps tab points them out, and counts each such name once. It does the same if a name
  such as "body of the pancreas" is just what the page would call another part.

### Sentences that name a pair

A sentence isn't used for one side if its words outside braces include the "both together" name of
the part, of a region round it that has sides, or of anything inside it at any depth. So `The
ovaries are normal, with no {side} mass.` is only said of both, and so is a kidney's `The {name}
{is|are} normal, with smooth renal cortices.` Other wording takes over for one side, or else there's
a gap. Whole words are matched, ignoring capitals. A name that's the same for one side and for both,
such as "ribs", doesn't count. The editor says which name keeps a sentence from serving one side.

### Other choices

The brief leaves these open, so they're this page's choices:

- A sentence speaks for one side only if a placeholder says which, and it doesn't have "both",
  "bilateral", "bilaterally", "either" or "neither". So "No hydronephrosis." is never said of one
  normal kidney. A word in `{one|many}` counts if that side could be given it, and a list can always
  be given `many`.
- If normal wording has several sentences, each needs such a placeholder, unless it begins with
  "It", "Its", "They" or "Their". Wording for "abnormal" or "not seen" needs just one, so that it
  can go on to say "Follow-up is advised."
- Two abnormalities match if their descriptions are the same, which includes two that have none.
- A region lends its "abnormal" and "not seen" sentences to its parts, if they have `{name}`. Normal
  sentences aren't lent, and a list takes only the region's own parts.
- A region whose structures all have the same abnormality, or are all not seen, is spoken of whole.
- A finding with no wording appears as a note in brackets, which is copied with the report. That
  note counts as its one statement. An "otherwise" sentence can take over a normal part's.
- A new part is unreviewed in every case, and so is one that gains or loses its sides.
- A structure that gains parts loses its own finding. If that was abnormal or not seen, and the
  parts that moved in are all normal, they become unreviewed.
- A finding is never passed on to new parts or sides, since she hasn't looked at them.
- When an edit clears an abnormal or unseen finding from a part that's still there, a warning names
  the cases, and Undo brings it back.
- Try never changes a case of hers. The dice replace the case that's called "Random".
- All tabs show the same template and case.
- A change that couldn't be saved is tried again with the next change, and not when she only looks
  at something. If another tab has saved since, both versions of a template are kept.

## Limits

- The page can't tell what her words mean. The rules for shared names and for pairs only look for
  names, so her own words can still make a report contradict itself. They're hers to check, and the
  Gaps tab doesn't look at them:
  - A shared name that she spells out gets no region added: "The body is intact. The body shows a
    tear."
  - A name such as "the ribs" is the same for one side and for both: "The ribs are intact, with no
    right fracture. The left ribs show a fracture."
  - The page doesn't read clauses, as in "No cyst, and the right ovary is normal". It knows only
    five words for both sides, and "each side" isn't among them.
  - An "otherwise" sentence only needs one of its six words somewhere, so "No consolidation, and
    the lungs are otherwise clear" is said after a consolidation.
  - A sentence that leans on the one before it, as a list does if it begins "The other", moves to
    the opening paragraph without it.
  - A sentence can vouch for a part that's beside its own, as one for a kidney does if it mentions
    "the ureters". So can a list or a lent sentence, if it names a pair beside the part that it's
    said of.
- Where a sentence ends is judged only by stops, line breaks and capitals:
  - One is seen where there's none in "approx. L4", "St. Jude", "A.P.", "?PE" and "[cf. CT]", and
    where a line is wrapped just before a word such as "CT". That can keep wording from being used.
    It also puts a full stop at the end of the wrapped line, even after a comma or a colon.
  - One is missed if it begins with a small letter, a digit, an opening bracket or a placeholder
    such as `{name}`, unless a stop and a space come just before it. So is one that follows "vs." or
    another of those five on the same line, or "max." without a capital. `No {side} effusion` with
    `no pneumothorax` on the next line is one sentence, and is said of one side.
- `{side}` is only looked at after "the". Anywhere else that it needs "right" or "left", it's garbled
  for both sides: `No effusion on her {side}.` gives "No effusion on her.", and `Clear ({side}).`
  gives "Clear ()." Nor is it looked at before "-sided" or a `{one|many}`, so `No effusion on the
  {side} {is|are} seen.` is garbled too, and `The {side}-sided ovary is normal.` reads as one ovary.
- Only a description's start is looked at to tell whether it counts something. So "one cyst", "two
  cysts", "the stent" or "scarring and a cyst" is shared, and "The liver and spleen show two cysts"
  doesn't say that each has two. To keep them apart, begin with a digit, "a" or "an", or give a part
  its own sentence.
- Only the word directly after `{name}` is looked at to tell whether a sentence's verb is singular.
  So `The {name} also shows {finding}.`, `The {name} isn't seen.` and `Nor is the {name} seen.` are
  shared with the wrong verb, and `The {name} margins are blurred.` stays separate though it needn't.
  A pair, a plural name and a list of normal parts still get their sentence as it's written: "The
  kidneys is not seen." A verb that's written as `{is|are}` always agrees.
- A region that's spoken of whole loses where the finding is, and how many there are. With "a 5 mm
  stone" in both the gallbladder and the bile ducts, the CT sample says "The biliary tree shows a 5
  mm stone."
- Descriptions that differ by a stop, a capital or a doubled space don't match. So "a stone" and "a
  stone." give "The right ureter contains a stone. The left ureter contains a stone."
- Redo can make its change in a template that it doesn't open. Remove the CT sample's colon, open the
  chest sample and click Undo, and the CT opens with its colon. Redo removes it again, but opens the
  chest. The same goes for cases.
- A key marks the selected part even when its region is closed. Select the liver, close the upper
  abdominal organs by their arrow and press 2, and only the hidden liver is marked.
- Undo and Redo in the browser's own menus do nothing. It keeps one history for all of the page's
  fields, whichever template they were showing.
- Downloading is the backup. Templates are kept in the browser's local storage, where a browser
  that's killed can lose its last minute of saves. Saved templates that can't be read are set aside,
  and the page offers no way to them.
- The page can't tell "Achilles" from "Liver", so a new name loses its capital, which she can put
  back in the editor. Plurals are guessed, and can be corrected there too.
- A name that begins with a digit can't be jumped to by typing. Nor can one in a closed region.

## Rules

### Proved

These hold for every outline and case. A report is made of statements. Each *covers* some parts, on
one side or both, and gives them one finding. An *exception* is a structure that's abnormal or not
seen. The claims' terms are defined in site/src/rules.stet.

The proofs stop short in three ways:

- **They don't read her words.** Reading braces, telling where a sentence ends, and spotting a name,
  a word such as "both" or a "the" before `{side}` are only tested. So a report can meet every rule
  here and still contradict itself. Limits, above, has examples.
- **They end before the placeholders are filled in.** The finished text is only tested. So is the
  page: what it draws and copies, and which part and side a button passes on.
- **They don't rule out a panic,** since they're about calls that return.

**What a report states** (report.stet):

1. Each statement is true of all that it covers. So none calls a region normal if any structure in
   it is abnormal, not seen or unreviewed, on a side that the statement speaks for.
2. Every reviewed structure is covered by exactly one statement on each side, and an unreviewed
   one by none.
3. No statement covers both sides of a structure unless their findings match.
4. The broadest true wording is used. A part isn't covered by itself if a region round it has a
   usable sentence that says the same. Two sides aren't split if a sentence for both would be true,
   unless a region's sentence can cover one of them. A part without sides is never given a side.
   Which "otherwise" sentence then takes a part over is left to rule 6.
5. Parts share a statement only if their findings match. Those that are named together are directly
   in one region. Either they're normal and in its list, or they all borrow the same sentence. That
   sentence has no `{side}`, no word such as "both", and no word such as "is" right after `{name}`.
6. An "otherwise" sentence covers only normal structures in its region. On the sides that it speaks
   for, the region has an exception and nothing unreviewed. Each of those exceptions is stated
   before it, whichever parts open the report.

   Suppose a region without sides has a usable "otherwise" sentence, an exception and nothing
   unreviewed. Then that sentence, or an outer region's, covers all that's normal there, unless a
   part is ticked to keep its own sentence.

**Which sentence says it** (wording.stet and prose.stet):

7. Each statement becomes one line of the report, in wording that she wrote for that mark. It's the
   part's own, or its region's list, or an "abnormal" or "not seen" sentence with `{name}` that a
   region round it lends. An "otherwise" line has its region's own wording, with a word such as
   "other" in each sentence.
8. Wording that's used for one side has `{name}`, `{side}` or `{parts}`, and no word such as "both".
   Its words outside braces don't name the pair, or a pair round it or inside it. In normal and
   "otherwise" wording, each sentence says which side, or begins with a word such as "It". Wording
   that serves one side only, as `on the {side}` does, is never used for both sides or for a part
   without sides.
9. `{side}` is given the right word for every part that the line names, and a list never has
   `{side}`.
10. A line goes without wording only if rules 7 and 8 leave none of hers to use. It's then about one
    structure, and that gap is among those found for the Gaps tab (gaps.stet).

**What a case holds** (findings.stet, template.stet and outline.stet):

11. Marking or describing a part sets just the structures in it, on just the sides that were chosen.
    In a new case, nothing is reviewed. A part has a mark to show exactly when all its structures
    have that mark.
12. After the outline is edited or a file is opened, no case holds a finding for a structure that's
    gone, or that has gained or lost its sides. A part that's added gets an id that no other has.
13. No edit to the outline leaves a part that was an exception wholly normal. An edit can still
    clear its finding, and the report may then call some of it normal, or say "No other
    abnormality." The warning that she gets is only tested.
14. Try, in the Gaps tab, opens a case with the example's findings, and leaves every case that she
    had as it was.
15. An outline stays properly nested, with no id used twice, however it's edited.

**What counts as a change** (library.stet and template.stet):

16. Opening a template or a case isn't a change, and nor is Try where its case is there already. Any
    other difference in the templates is. That Undo and Redo go by this is only tested.

**What opens the report** (opening.stet and prose.stet):

17. Two kinds of line move, and no others: those that cover a structure of a part that's ticked
    "Open the report with it", and the exceptions to any "otherwise" sentence among those. They make
    the first paragraph, in the order that they had. The rest keep their order and paragraphs, and
    no paragraph is left empty. This is proved of the step that moves the lines. That the report is
    put through that step is only tested.
18. Moving lines never adds, drops, repeats or rewords one, and with nothing ticked the paragraphs
    are left as they were. That the tick has no say in which lines there are to move, or in their
    words, is only tested.

### Checked as the page runs

An outline's nesting and ids are checked whenever it's read from a file or from the browser's
storage, and one that fails is refused.

### Only tested

- Reading her words, as above, and working out a pair's name. Also which sentence wins when several
  could be used, and the order of the lines, beyond rules 6 and 17.
- Where a sentence ends. Generated tests join two runs of words by every kind of stop, space and
  bracket, and compare the result with the rule. The samples are tried with each kind of space.
- That a template gives the same sentences with parts ticked to open the report as without.
  Generated tests rearrange the unticked report by a plain model, and compare the two.
- That a region with sides says its "otherwise" sentence wherever it's due, and of the right sides.
  That an outer region's takes over an inner one's just if that isn't ticked to keep it. That
  matching exceptions always do share a statement. Generated tests compare these with a plain model.
  Which descriptions stay separate is tested by examples.
- The finished text, with its names, plurals, verbs, lists and "-sided". Generated tests read it back
  and check the first three rules against it. One draws the outline too, and sentences with `{side}`,
  with `{side}-sided`, with no placeholder, with a pair's name, with "both" and with only a singular
  verb. Another draws fields of several sentences, and checks their capitals and stops.
- That the names which the page supplies never make two parts read as one, unless the Gaps tab
  points them out, or the regions that they're in. Generated tests read back reports of outlines
  whose names often coincide, including sentences whose own words name regions.
- That a part is moved or removed as she asked. That findings stay with their structures while the
  outline is edited, and that a new part starts unreviewed. A generated test compares two cases
  with a plain ledger.
- That each gap which is listed shows in its example, and that a sentence in its slot closes it.
- That no field or tick which the editor hides changes a report or its gaps.
- Which sentences are listed as withdrawn, and why.
- That typing a name which begins with a letter in the outline never changes a case, and that a
  digit after a letter marks nothing elsewhere.
- That looking at something in one tab never ends another's Undo or Redo, and that a change does.
- That the undo keys take one whole step or leave the templates alone, from every kind of field and
  dialog. That's tested in Chromium.
- The page itself, including its buttons, saving, undo, files and two tabs at once.

## The code

It's all in site/src.

| | Files |
|-|-|
| What's saved | part, outline, findings, template, library, samples |
| From a case to prose | wording finds a sentence, coverage chooses the parts, report groups them with otherwise and matching, opening picks those that come first, and prose writes them out with sentence, naming, subject and grammar |
| What's proved | rules defines the claims' terms, and proofs/ has their lemmas |
| Advice | gaps, twins, withdrawn, preview, invent |
| The page's state | workspace, editing, pointer, outline_tree, typed_name, undo_keys |
| The views | app, and the files that it draws |

It uses Stet's look, tree view, tabs, menus, dialog, toasts, tooltips, shortcuts, icons and undo.
It leaves out extra/panes, which keeps its panes in one row or one column, because these three
rearrange themselves for a tablet and a phone. Dragging is the tree view's own. Its jump to a typed
name is overruled, because an arrow doesn't end that name, and a digit can begin one.
