# migrate

Walks many customer databases from their differing versions to one target.
