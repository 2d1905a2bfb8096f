// Counts of designs outgrow any machine word, so they're Nats. This turns an Int into one.
import big { Nat }

pub fn nat(number: Int) -> Nat { Nat.from_u64(u64(number)) }
