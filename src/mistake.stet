// Something that's wrong in the rider's files or options, which gets a message and no advice.
pub data Mistake { message: Text }
