// Summaries of a Bool, for tests that need a second kind of domain.
import soundness { Domain }

pub type Truth = yes | no | maybe

fn allows(truth: Truth, value: Bool) -> Bool { truth == :maybe or (truth == :yes) == value }

pub fn truths() -> Domain<Bool, Truth> { Domain.new([false, true], Truth.all, allows) }
