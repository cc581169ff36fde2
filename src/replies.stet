// The replies that several modules' routes share.

import json { Json }
import server/http { Created }

pub data Added { id: Int }
pub Added is Json

// 201, with the new row's id.
pub fn added(id: Int) -> Created<Added> { Created(Added { id }) }
