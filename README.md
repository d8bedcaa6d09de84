# Game Patch Route Server
An HTTP service that verifies uploaded game patches, and gives each player the smallest sequence of
downloads that fits their disk.
