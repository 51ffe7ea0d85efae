// The subjects of the meeting that a glossary is for.
import ./pairs { Pair }

// The labels of its subjects, which are none if no meeting was named.
pub type Meeting = Set<Text>

// From the most relevant to the least.
pub type Relevance = in_meeting | no_subject | other_subject

// Where no meeting was named, every pair is as relevant as any other.
pub fn relevance(pair: Pair, meeting: Meeting) -> Relevance {
  claim (result == :in_meeting)
    == (meeting.is_empty() or any member in pair.agreement.members {
      any label in member { meeting.has(label) }
    })

  claim (result == :no_subject)
    == (not meeting.is_empty() and every member in pair.agreement.members { member.is_empty() })

  if meeting.is_empty() { return :in_meeting }

  shown = pair.agreement.all()
  if shown.any(label => meeting.has(label)) { return :in_meeting }
  if shown.is_empty() { :no_subject } else { :other_subject }
}
