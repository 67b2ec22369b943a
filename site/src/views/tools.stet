// The toolbar above the grid, and the palette below it.
import icons { Icon }
import ../card/measures { max_depth }
import ../card/painting { Ink }
import ../editing/stroke { Tool }
import ../pictures/ink { Joins, shape }
import ../studio

pub view Toolbar() {
  <div class="toolbar">
    <div class="segmented" role="group" aria-label="Tool">
      <ToolButton tool={:brush} label="Brush" icon={icons.paintbrush}/>
      <ToolButton tool={:block} label="Block" icon={icons.square}/>
      <ToolButton tool={:fill} label="Fill" icon={icons.paint_bucket}/>
    </div>
    <button
      class="ghost mirror"
      aria-pressed={studio.is_mirrored}
      on.click={studio.toggle_mirror()}
    >
      <Icon name={icons.flip_vertical_2}/>
      <span class="words">"Mirror"</span>
    </button>
    <div class="history">
      <button
        class="ghost icon"
        aria-label="Undo"
        data-tip="Undo"
        disabled={not studio.can_undo}
        on.click={studio.undo_step()}
      >
        <Icon name={icons.undo_2}/>
      </button>
      <button
        class="ghost icon"
        aria-label="Redo"
        data-tip="Redo"
        disabled={not studio.can_redo}
        on.click={studio.redo_step()}
      >
        <Icon name={icons.redo_2}/>
      </button>
      <button
        class="ghost icon"
        aria-label="Clear"
        data-tip="Clear the painting"
        disabled={studio.is_blank}
        on.click={studio.clear()}
      >
        <Icon name={icons.trash_2}/>
      </button>
    </div>
  </div>
}

view ToolButton(tool: Tool, label: Str, icon: icons.Drawing) {
  <button aria-pressed={studio.tool == tool} on.click={studio.choose_tool(tool)}>
    <Icon name={icon}/>
    <span class="words">{label}</span>
  </button>
}

pub view Palette() {
  <div class="paints">
    <div class="depths" role="group" aria-label="Depth">
      <div class="swatches">
        for depth in 0..=max_depth {
          <button
            class="plain swatch depth-{depth}"
            aria-label={if depth == 0 { "Erase" } else { "Depth {depth}" }}
            aria-pressed={studio.paint == :depth(depth)}
            on.click={studio.choose_paint(:depth(depth))}
          >
            if depth == 0 { <Icon name={icons.eraser}/> } else { "{depth}" }
          </button>
        }
      </div>
      <p class="caption"><span>"Back of the card"</span><span>"Stands out farthest"</span></p>
    </div>
    <div class="details">
      <div class="inks" role="group" aria-label="Ink">
        <div class="swatches">
          <InkButton ink={:window} label="Window"/>
          <InkButton ink={:arch} label="Arch"/>
          <InkButton ink={:round} label="Round window"/>
          <InkButton ink={:blank} label="Remove ink"/>
        </div>
        <p class="caption">"Ink is printed, not cut"</p>
      </div>
      <div class="openings">
        <div class="swatches"><InkButton ink={:opening} label="Cut out"/></div>
        <p class="caption">"Cut out"</p>
      </div>
    </div>
  </div>
}

view InkButton(ink: Ink, label: Str) {
  <button
    class="plain swatch"
    aria-label={label}
    data-tip={label}
    aria-pressed={studio.paint == :ink(ink)}
    on.click={studio.choose_paint(:ink(ink))}
  >
    if ink == :blank {
      <Icon name={icons.droplet_off}/>
    } else if ink == :opening {
      <Icon name={icons.scissors}/>
    } else {
      <svg class="ink" viewBox="0 0 1 1" aria-hidden="true">
        <path d={shape(ink, Joins {}, 0.0, 0.0)}/>
      </svg>
    }
  </button>
}
