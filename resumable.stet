// A durable progress record for a huge file that arrives in scattered pieces.

pub module
