// What a block of broken rock is made of.

// The share of iron, in percent.
pub type Percent = Decimal(2)
pub type Grade = Percent where 0 <= it <= 100

pub type Kind = ore | waste

// Ore always has some iron, or barren rock could be drawn without counting as dilution.
pub data Rock { kind: Kind, grade: Grade } where kind is :waste or grade > 0

pub const barren_waste = Rock { kind: :waste, grade: 0 }

// All that's known of some blocks once they've been drawn. `iron` is the sum of their grades, in
// hundredths of a percent, so that averages can be compared exactly.
pub data Assay { blocks: Size, iron: Size }

pub fn assay(rocks: [Rock]) -> Assay {
  claim result.blocks == rocks.size and result.iron == rocks.sum(rock => rock.grade.units)

  Assay { blocks: rocks.size, iron: rocks.sum(rock => rock.grade.units) }
}
