// For each of the words that are searched for, whether it has been found.
pub type Found = List<Bool>
