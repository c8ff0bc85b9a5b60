// A topic as it's saved: who it concerns, and what has happened in it. The words that people wrote
// are kept apart from this, in private tables. People are named by their accounts' ids.

pub data Topic { owner: Text, concerned: List<Text>, is_private: Bool, started_at: Moment }

pub fn Topic.concerns(self, person: Str) -> Bool { @concerned.any(id => id == person) }
