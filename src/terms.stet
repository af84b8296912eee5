// The company's offer, which is the same for every customer.
import ./units { Name, SomeCores }

// What one license of an old product is traded for.
pub data Conversion { edition: Name, cores: SomeCores }
