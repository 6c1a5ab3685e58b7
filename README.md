# Stream Audio Paths

An HTTP service that checks a streamer's audio routing, scene by scene. It keeps its data in Postgres.
