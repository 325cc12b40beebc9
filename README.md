# Search for the Dinghy

An HTTP service for a slow search exercise, in which a lifeboat crew hunts for an invented dinghy.
