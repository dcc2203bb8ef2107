// What a block of broken rock is made of.

// The share of iron, in percent.
pub type Percent = Decimal(2)
pub type Grade = Percent where 0 <= it <= 100

pub type Kind = ore | waste

pub data Rock { kind: Kind, grade: Grade }

pub const barren_waste = Rock { kind: :waste, grade: 0 }
