import ./fixtures { report_of }
import ./gaps
import ./naming { Names }
import ./problems
import ./twins

fn first_report(template: Template) -> Text { report_of(template.outline, template.case()) }

test "the CT sample's first case reports a stone, and what's normal round it" {
  expect first_report(abdomen()) == """
    The gallbladder is not seen, and may have been removed. The bile ducts are not dilated. The liver, pancreas, spleen and adrenal glands are normal.

    The right collecting system shows moderate dilatation. The right ureter contains a 5 mm stone. The urinary tract is otherwise normal.

    The bowel, including the appendix, is normal.

    No free fluid or gas.

    The lung bases are clear.
    """
}

test "the chest sample's first case reports a pneumonia, and what's normal round it" {
  expect first_report(chest()) == """
    There is consolidation in the left lower zone. The lungs are otherwise clear. No right pleural effusion or pneumothorax. The left pleural space contains a small effusion.

    The cardiac, mediastinal and hilar contours are normal.

    No bony abnormality.
    """
}

test "every sample sentence can be read, and only the abdomen has gaps" {
  for template in [abdomen(), chest(), blank()] {
    for at in 0..template.outline.size() {
      for slot in Slot.all { expect problems.in_field(template.outline, at, slot) is none }
    }
  }

  expect [abdomen(), chest(), blank()].map(it => gaps.all(it.outline).size) == [3, 0, 0]
  expect [abdomen(), chest(), blank()].all(it => twins.all(Names(it.outline)).is_empty())
}
