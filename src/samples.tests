import json
import ./hardware { Hardware }

// A small design. A main board feeds a sensor board through a ribbon cable, and has two tracks for
// its ground.
pub const design_json: Str = embed "../examples/logger.json"

pub fn hardware_in(text: Str) -> Hardware { json.parse(text).at("hardware").decode<Hardware>() }
