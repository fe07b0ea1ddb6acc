# Report Templates by Anatomy

A web page for a radiologist who is designing report templates. She nests regions and structures,
writes their wording and tries invented cases. The report beside the outline uses the broadest
sentence that's still true, and withdraws it as soon as any part beneath it is an exception.

It has no server, and saves in the browser. It's written in Stet, whose pages are experimental, and
has only been tried in Chromium. The sample wording is an illustration, and not clinical advice.

    stet run --watch    # serves it at http://127.0.0.1:8080
    stet test           # needs Node 22.15 or later, and Chromium
    stet prove
    stet release        # writes the site to site/dist

## Using it

- **Mark** a part normal, abnormal, not seen or unreviewed, with its buttons or the keys 1 to 4.
  Marking a region marks everything in it. Describe each abnormality below the report.
- **Read** the report. Point at a sentence to see what it covers, and click it to reword it. The
  sentences that were withdrawn are listed below it, with the reasons.
- **Build** the outline by adding parts inside the selected one, and dragging them into place.
- **Close the gaps.** The Gaps tab lists each combination that has no wording, whether or not the
  open case runs into it. Try opens a case that does, and Write goes to the missing sentence. It
  also lists the parts that can't be told apart, until one is renamed or removed.
- **Keep** several templates, each with its own cases. A template can be downloaded and opened
  again, and changes can be undone until the page is reloaded or another tab saves.

### Wording

| Placeholder | Becomes |
|-|-|
| `{name}` | spleen, left kidney, kidneys |
| `{is\|are}` | Whatever is before the bar for a singular, and after it for a plural |
| `{side}` | right or left. For both sides it's "bilateral" in an abnormality, and otherwise nothing |
| `{parts}` | A region's remaining normal parts, as in "bladder, ureters and left kidney" |
| `{finding}` | The case's description, or else "an abnormality" |

### Parts that share a name

A name is shared if another part anywhere in the outline has it, ignoring capitals and spacing. A
part with sides also has its "both together" name and its name with a side, so a paired "lobe"
shares "lobes" or "left lobe" with a part that's called that.

- A shared name is followed by "of the" and its region, and by that one's region if its name is
  shared too: "annulus of the disc of the L4-5 level". The verb agrees with the part.
- A list with any shared name adds its region once, at the end.
- The side goes on the outermost added region that has sides, and otherwise stays on the part:
  "body of the left medial meniscus". For both sides, each name that has sides is plural. In a list
  that mixes sides, they stay on the parts: "anterior horns and right body of the medial menisci".
- Nothing is added if the sentence's own words name every region that would be, by any of its
  names. The words that `{one|many}` gives are her own, and a case's description isn't. A name
  doesn't count inside another part's longer one, as "bowel" is in "small bowel", and one that's
  shared needs its own region named too.
- The exception is a lent sentence whose words fit two parts of one name, as in `Metal by the medial
  meniscus and lateral meniscus hides the {name}.` Each then gets its region, or they'd read alike.
- Notes in brackets, previews, description fields, withdrawn sentences and the Gaps tab name parts
  in the same way. The outline's rows, and the controls below them, keep the short names.
- Two parts with one name directly in the same region can't be told apart, and nor can what's inside
  them. The Gaps tab points them out, and counts each such name once. It does the same if a name
  such as "body of the pancreas" is just what the page would call another part.

### Sentences that name a pair

A sentence isn't used for one side if its words outside braces include the "both together" name of
the part, or of a region round it that has sides. So `The ovaries are normal, with no {side} mass.`
is only said of both. Other wording takes over for one side, or else there's a gap. Whole words
are matched, ignoring capitals. A name that's the same for one side and for both, such as "ribs",
doesn't count. The editor says which name keeps a sentence from serving one side.

### Other choices

The brief leaves these open, so they're this page's choices:

- A sentence speaks for one side only if a placeholder says which, and it has no word such as
  "both". So "No hydronephrosis." is never said of one kidney. A word in `{one|many}` counts if that
  side could be given it, and a list can always be given `many`.
- Two abnormalities match if their descriptions are the same, which includes two that have none.
- A region lends its "abnormal" and "not seen" sentences to its parts, if they have `{name}`. Normal
  sentences aren't lent, and a list takes only the region's own parts.
- A region whose structures all have the same abnormality, or are all not seen, is spoken of whole.
- A finding with no wording appears as a note in brackets, which is copied with the report. That
  note counts as its one statement.
- A new part is unreviewed in every case, and so is one that gains or loses its sides.

## Rules

These are **proved** for every outline and case, about the statements that a report is made from.
Each statement names some parts and sides, and one finding. The claims are in
site/src/report.stet, and their terms are defined in site/src/rules.stet.

1. No statement calls a region normal if any structure in it is abnormal, not seen or unreviewed,
   on a side that the statement speaks for. More generally, each is true of all that it covers.
2. Every reviewed structure is covered by exactly one statement on each side, and an unreviewed
   one by none.
3. No statement covers both sides of a structure unless their findings match.
4. No statement speaks of a part if a region round it has a usable sentence that would truly say
   the same.

It's also proved that the sentence found for one side of a part never names the pair, or a pair
round it, whether it's the part's own, a lent one or a list. Those claims are in
site/src/wording.stet. And an outline stays properly nested, with no id used twice, however it's
edited. The proofs are about calls that return, and don't rule out a panic.

These are **only tested**:

- Recording a mark and looking it up, working out a pair's name and spotting it among her words,
  and the rest of deciding which of her sentences is usable. The proofs take those answers as given.
- Turning statements into prose, with its sides, plurals and lists. A generated test reads the prose
  back and checks the first three rules against it. Another checks that no finished sentence names
  a pair while it speaks for one side of it.
- That the names which the page supplies never make two parts read as one, unless the Gaps tab
  points them out, or the regions that they're in. Generated tests read back reports of outlines
  whose names often coincide.
- That the Gaps tab is exact. Generated tests check that it lists each gap that a case runs into,
  and that each gap it lists shows in its example.
- The page itself, including saving, undo, files and two tabs at once.

The page can't tell what her words mean. The rules for shared names and for pairs only look for
names, so other words of hers can still mislead, and that is hers to check. If the liver's sentence
also vouches for the spleen, it can still contradict the spleen's. So can a sentence for one kidney
that mentions "the renal cortices", which are inside it and not round it. A sentence with no
`{name}` or `{parts}` gets no region added. Plurals are guessed, and can be corrected.

## The code

It's all in site/src.

| | Files |
|-|-|
| What's saved | part, outline, findings, template, library, samples |
| From a case to prose | wording finds a sentence, coverage chooses the parts, report groups them, and prose writes them out with sentence, naming, subject and grammar |
| Advice | gaps, twins, withdrawn, preview, invent |
| The page's state | workspace, editing, pointer, outline_tree |
| The views | app, and the files that it draws |

It uses Stet's look, tree view, tabs, menus, dialog, toasts, tooltips, shortcuts, icons and undo.
It leaves out extra/panes, which keeps its panes in one row or one column, because these three
rearrange themselves for a tablet and a phone. Dragging is the tree view's own.
