// Works out the relative ages of rocks from field observations. This is what other projects import.
pub module

import ./src/age_order
import ./src/field_file
import ./src/notebook
import ./src/observation

// Recording what was seen.
pub type Observation = observation.Observation
pub type Relation = observation.Relation
pub type Notebook = notebook.Notebook
pub type LabelInUse = notebook.LabelInUse
pub type UnknownLabel = notebook.UnknownLabel

// Asking which feature is older.
pub type AgeOrder = age_order.AgeOrder
pub type Answer = age_order.Answer
pub type Conflict = age_order.Conflict
pub type UnknownFeature = age_order.UnknownFeature

// Why a field file was refused.
pub type BadLine = field_file.BadLine
pub type Problem = field_file.Problem
pub type RepeatedLabel = field_file.RepeatedLabel

// Reads the text of a field file. README.md gives its format.
pub fn parse(text: Str) -> Notebook fails BadLine { field_file.parse(text) }
