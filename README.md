# Searchable audit trail

An HTTP service that records who changed which fields, searches those changes under role-based
masking, and spots edits that bypassed the trail.
