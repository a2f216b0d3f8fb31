// What an import does to the label of an alarm that's there already.
import ./cases { Answer, Label }

// A label that a row gives to the alarm that it matches. If that `was` unlabelled, it's the first.
pub data Labelling { line: Int, alarm_id: Text, alert_id: Text, was: Label, label: Answer }

pub fn Labelling.is_first(self) -> Bool { @was is :unlabelled }
