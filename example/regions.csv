country,region
DE,Europe and Asia
JP,Europe and Asia
