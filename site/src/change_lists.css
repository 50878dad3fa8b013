#changes p { overflow-wrap: anywhere }
@media print { li { break-inside: avoid } }
