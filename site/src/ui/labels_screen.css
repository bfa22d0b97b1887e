.options { --gap: 0.5rem 1.5rem }
.options select { width: auto; max-width: 100% }

/* It's black on white even in dark mode, as it will be printed. */
.paper { padding: 1.5rem; border: 1px solid var(--border); border-radius: 0.4rem; background: #fff; color: #111 }
.paper section + section { margin-top: 6mm }
.paper h2 { margin-bottom: 2mm; font-size: 10pt; break-after: avoid }

.labels { display: grid; grid-template-columns: repeat(auto-fill, minmax(42mm, 1fr)) }
.label {
  display: flex;
  flex-direction: column;
  min-height: 17mm;
  margin: 0 -1px -1px 0;
  padding: 1.5mm 1.5mm 1.2mm 4mm;
  border: 1px dashed #a3a9b1;
  background: linear-gradient(oklch(72% 0.15 var(--hue)) 0 0) left / 2mm 100% no-repeat;
  font-size: 8.5pt;
  line-height: 1.25;
  overflow-wrap: anywhere;
  break-inside: avoid;
  print-color-adjust: exact;
}
.label strong { font: 700 10.5pt var(--font-code) }
.label small { font-size: 6.5pt; color: #333 }
.panel { margin-top: auto; padding-top: 0.5mm; letter-spacing: 0.05em; text-transform: uppercase }

@media print {
  .options { display: none }
  .paper { padding: 0; border: 0 }
}
