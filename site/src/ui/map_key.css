ul {
  display: grid;
  align-content: center;
  gap: 9px;
  margin: 0;
  padding: 0;
  color: #d5d1ee;
  font-size: 0.72rem;
  line-height: 1.15;
  list-style: none;
}

li { display: flex; align-items: center; gap: 8px; margin: 0 }

.swatch { flex: none; width: 16px; height: 16px }
.swatch-dot { background: radial-gradient(var(--pupil, #ff8a3d) 26%, #e4dccd 32%) }
.swatch-lit { background: #e4dccd }
.swatch-window { height: 4px; background: #5cc4ff }
.swatch-door { height: 6px; background: #f0304f }
.swatch-partition { height: 5px; border-block: 1px solid #e4dccd; background: #2f6b3f }
.swatch-balcony { background: linear-gradient(90deg, #a39bec 33%, #c0bbf2 33% 66%, #dedbf8 66%) }
