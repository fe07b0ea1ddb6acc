// The templates that the page comes with. Their wording is an illustration, not clinical advice.
import ./findings { Case, Finding, Sides }
import ./outline { Outline, root }
import ./part { Part, Slot }
import ./template { Template }

const shows = `The {name} {shows|show} {finding}.`
const contains = `The {name} {contains|contain} {finding}.`
const not_seen = `The {name} {is|are} not seen.`
const are_normal = `The {parts} {is|are} normal.`

// A part as it's convenient to write here, with its own parts inside it.
data SamplePart {
  name: Text,
  is_plural: Bool = false,
  is_paired: Bool = false,
  stands_alone: Bool = false,
  normal: Text = "",
  one_side: Text = "",
  remaining: Text = "",
  otherwise: Text = "",
  abnormal: Text = "",
  unseen: Text = "",
  parts: List<SamplePart> = [],
}

const upper_abdomen = SamplePart {
  name: "upper abdominal organs",
  is_plural: true,
  normal: "The upper abdominal organs are normal.",
  remaining: are_normal,
  unseen: not_seen,
  parts: [
    SamplePart { name: "liver", normal: "The liver enhances normally, with no focal lesion." },
    SamplePart {
      name: "biliary tree",
      normal: "No gallstones or biliary dilatation.",
      parts: [
        SamplePart {
          name: "gallbladder",
          normal: "No gallstones.",
          unseen: "The gallbladder is not seen, and may have been removed.",
        },
        SamplePart {
          name: "bile ducts",
          is_plural: true,
          normal: "The bile ducts are not dilated.",
        },
      ],
    },
    SamplePart { name: "pancreas" },
    SamplePart { name: "spleen", normal: "The spleen is normal in size." },
    SamplePart { name: "adrenal gland", is_paired: true },
  ],
}

const urinary_tract = SamplePart {
  name: "urinary tract",
  normal: "The urinary tract is normal, with no stone or obstruction.",
  remaining: are_normal,
  otherwise: `The {name} {is|are} otherwise normal.`,
  unseen: not_seen,
  parts: [
    SamplePart {
      name: "kidney",
      is_paired: true,
      normal: `The {name} {enhances|enhance} normally, with no {side} hydronephrosis.`,
      parts: [
        SamplePart { name: "renal cortex", normal: `The {name} {enhances|enhance} normally.` },
        SamplePart {
          name: "collecting system",
          normal: "No hydronephrosis.",
          one_side: `The {name} is not dilated.`,
        },
      ],
    },
    SamplePart { name: "ureter", is_paired: true, abnormal: contains },
    SamplePart { name: "bladder" },
  ],
}

const bowel = SamplePart {
  name: "bowel",
  normal: "The bowel, including the appendix, is normal.",
  remaining: `The {parts} {is|are} normal in caliber.`,
  unseen: not_seen,
  parts: [
    SamplePart { name: "small bowel" },
    SamplePart { name: "appendix", stands_alone: true, normal: "The appendix is not inflamed." },
    SamplePart { name: "colon" },
  ],
}

pub fn abdomen() -> Template {
  outline = build(SamplePart {
    name: "abdomen and pelvis",
    is_plural: true,
    normal: "Normal CT of the abdomen and pelvis.",
    abnormal: shows,
    parts: [
      upper_abdomen,
      urinary_tract,
      bowel,
      // These two are short of wording on purpose, so that there are gaps to find.
      SamplePart { name: "peritoneum", normal: "No free fluid or gas." },
      SamplePart { name: "lung base", is_paired: true, normal: "The lung bases are clear." },
    ],
  })

  colic = normal_but(outline, "Renal colic", [
    ("gallbladder", :both, :unseen),
    ("collecting system", :right, :abnormal("moderate dilatation")),
    ("ureter", :right, :abnormal("a 5 mm stone")),
  ])
  cysts = normal_but(outline, "Cysts", [("renal cortex", :both, :abnormal("simple cysts"))])
  with_cases("CT abdomen and pelvis", outline, [colic, cysts, normal_but(outline, "Normal", [])])
}

const lungs_and_pleura = SamplePart {
  name: "lungs and pleura",
  is_plural: true,
  normal: "The lungs are clear, with no effusion or pneumothorax.",
  parts: [
    SamplePart {
      name: "lung",
      is_paired: true,
      normal: `The {name} {is|are} clear.`,
      remaining: `The {parts} {is|are} clear.`,
      otherwise: `The {name} {is|are} otherwise clear.`,
      abnormal: `There is {finding} in the {name}.`,
      parts: [
        SamplePart { name: "upper zone" },
        SamplePart { name: "mid zone" },
        SamplePart { name: "lower zone" },
      ],
    },
    SamplePart {
      name: "pleural space",
      is_paired: true,
      normal: `No {side} pleural effusion or pneumothorax.`,
      abnormal: contains,
    },
  ],
}

const central_chest = SamplePart {
  name: "central structures",
  is_plural: true,
  normal: "The cardiac, mediastinal and hilar contours are normal.",
  remaining: are_normal,
  parts: [
    SamplePart { name: "heart", normal: "The heart is normal in size." },
    SamplePart { name: "mediastinum" },
    SamplePart { name: "hilum", is_paired: true },
  ],
}

const bones = SamplePart {
  name: "bones",
  is_plural: true,
  normal: "No bony abnormality.",
  remaining: `The {parts} {is|are} intact.`,
  parts: [
    SamplePart { name: "ribs", is_plural: true, is_paired: true },
    SamplePart { name: "clavicle", is_paired: true },
    SamplePart { name: "thoracic spine" },
  ],
}

pub fn chest() -> Template {
  outline = build(SamplePart {
    name: "chest",
    normal: "Normal chest radiograph.",
    abnormal: shows,
    unseen: `The {name} {is|are} not adequately seen.`,
    parts: [lungs_and_pleura, central_chest, bones],
  })

  pneumonia = normal_but(outline, "Pneumonia", [
    ("lower zone", :left, :abnormal("consolidation")),
    ("pleural space", :left, :abnormal("a small effusion")),
  ])
  with_cases("Chest radiograph", outline, [pneumonia, normal_but(outline, "Normal", [])])
}

// A new template has the general sentences already, so that it reads as prose from its first part.
pub fn blank() -> Template {
  outline = build(SamplePart {
    name: "examination",
    normal: "Normal examination.",
    remaining: are_normal,
    abnormal: shows,
    unseen: not_seen,
  })

  Template("New template", outline, Case("First case"))
}

fn build(whole: SamplePart) -> Outline {
  var outline = Outline(whole.part())
  add_parts(edit outline, root, whole.parts)
  outline
}

fn add_parts(edit outline: Outline, parent: Size, samples: [SamplePart]) {
  for sample in samples {
    at = outline.add(parent, sample.part())
    add_parts(edit outline, at, sample.parts)
  }
}

fn SamplePart.part(self) -> Part {
  var wording = Map<Slot, Text>()
  wording[:normal] = @normal
  wording[:normal_one_side] = @one_side
  wording[:remaining] = @remaining
  wording[:otherwise] = @otherwise
  wording[:abnormal] = @abnormal
  wording[:unseen] = @unseen
  wording.retain((_, text) => not text.is_empty())
  Part {
    name: @name,
    is_plural: @is_plural,
    is_paired: @is_paired,
    stands_alone: @stands_alone,
    wording,
  }
}

fn normal_but(outline: Outline, name: Str, exceptions: [(Str, Sides, Finding)]) -> Case {
  var case = Case(name)
  case.mark(outline, root, :both, :normal)
  for (part_name, sides, finding) in exceptions {
    at = outline.nodes.find_where(node => node.part.name == part_name) else panic("no such part")
    case.set(outline, at, sides, finding)
  }

  case
}

fn with_cases(name: Str, outline: Outline, cases: [Case]) -> Template {
  var template = Template(name, outline, cases[0])
  for case in cases[1..] { template.add_case(case) }
  template.show_case(0)
  template
}
