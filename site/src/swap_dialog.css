p { overflow-wrap: anywhere }
header { display: flex; justify-content: space-between; align-items: center; gap: 1rem }
header > button { flex: none }
