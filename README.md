# Emergency Alert Deduplicator
Merges the emergency alerts that broadcasters send over UDP, so that displays show each hazard once.
