// What the routes' replies have in common.
import json { Json }
import sql { Row }

// The reply to a request that records something new.
pub data Added { id: Int }
pub Added is Json
pub Added is Row
