li {
  margin: 0;
  display: flex;
  flex-direction: column;
  border: 3px double #181e34;
  background: #fbf5e6;
  text-align: center;
  break-inside: avoid;
}

.caption { flex: 1; padding: 8px 10px; border-top: 1px solid rgb(24 30 52 / 0.3) }
.caption p { font-size: 0.85rem; line-height: 1.3; text-wrap: balance }

canvas { width: 100%; aspect-ratio: 1 }
h3 { font-size: 1.2rem; font-weight: 400; color: #8a3f1e; overflow-wrap: anywhere }

.actions { display: flex; justify-content: center; gap: 6px; padding-bottom: 6px }

@media print {
  .actions { display: none }
}
form { text-align: start }
