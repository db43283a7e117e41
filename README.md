# Deliberately unreliable endpoints

An HTTP service where leads define practice endpoints with scripted faults, and each developer's
client is graded on how safely it retries and recovers.
