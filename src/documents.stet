// What the servers say about a name.
import ./maturity { Level }
import ./names { Name, RfcNumber }
import ./references { Required }

pub type Record =
  | document(Document)
  | moved(Name)  // the draft was renamed, adopted under another name, or published as an RFC

pub type Stage = active | approved | expired | withdrawn | published | unknown

pub data Document {
  stage: Stage,
  level: Level? = none,
  required: Required = Required { names: [] },  // empty once it's published
  obsoleted_by: List<RfcNumber> = [],
  problem: Text? = none,  // why its status or its text couldn't be had
}

pub fn unavailable(take problem: Text) -> Document { Document { stage: :unknown, problem } }

pub fn Document.is_blocker(self) -> Bool {
  claim if @problem is not none { result }
  claim if @stage is :active | :expired | :withdrawn | :unknown { result }
  claim if @stage is :approved | :published and @problem is none { not result }

  @problem is not none or @stage is not (:approved | :published)
}

pub fn Document.is_published(self) -> Bool {
  // Nothing that blocks is ever passed over as published.
  claim if result { not @is_blocker() }
  claim result == (@stage == :published and not @is_blocker())

  @stage == :published and @problem is none
}
